// Splits the network into its connected parts.
import ./network { Network }

pub data Parts {
  // For each mark, the mark that stands for its part. That's a benchmark if the part has one.
  roots: List<Size>,
  // All the marks, a part at a time, and outward from each part's root.
  order: List<Size>,
}

type Search { roots: List<Size?>, order: List<Size> = [] }

pub fn Parts.of(network: Network) -> Parts {
  var search = Search { roots: List<Size?>.filled(network.mark_count(), none) }
  for mark in 0..network.mark_count() {
    if network.is_benchmark(mark) { search.visit_part(network, mark) }
  }

  for mark in 0..network.mark_count() { search.visit_part(network, mark) }

  roots = search.roots.map(root => root else panic("every mark was visited"))
  Parts { roots, order: search.order }
}

// Searches breadth first from `root`, unless its part has already been visited.
fn Search.visit_part(edit self, network: Network, root: Size) {
  if @roots[root] is not none { return }

  var next = @order.size
  @roots[root] = root
  @order.push(root)
  while next < @order.size {
    mark = @order[next]
    for link in network.links_at[mark] {
      neighbor = network.links[link].other_end(mark)
      if @roots[neighbor] is none {
        @roots[neighbor] = root
        @order.push(neighbor)
      }
    }

    next += 1
  }
}

// Returns the marks of each part that has no benchmark, by the part's root.
pub fn Parts.cut_off_groups(self, network: Network) -> Map<Size, List<Size>> {
  var groups = Map<Size, List<Size>>()
  for mark, root in @roots {
    if not network.is_benchmark(root) { groups.get_or_insert(root, []).push(mark) }
  }

  groups
}
