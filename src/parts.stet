// Splits the network into its connected parts.
part proofs/parts

import ./network { Hops, Network, link_extends_path }
import ./survey { Height }

pub data Parts {
  // For each mark, the mark that stands for its part. That's a benchmark if the part has one.
  roots: List<Size>,
  // All the marks, a part at a time, and outward from each part's root.
  order: List<Size>,
}

type Search { roots: List<Size?>, order: List<Size> = [] }

pub fn Parts.of(network: Network) -> Parts {
  claim result.divides(network) and result.orders_every_mark()
  claim result.goes_outward(network)

  var search = Search { roots: List<Size?>.filled(network.mark_count(), none) }
  for mark in 0..network.mark_count() {
    invariant every other in 0..network.mark_count() {
      if search.roots[other] is some(root) { network.is_benchmark(root) }
    }

    if network.is_benchmark(mark) { search.visit_part(network, mark) }
  }

  for mark in 0..network.mark_count() {
    invariant every other in 0..network.mark_count() {
      if network.is_benchmark(other) {
        search.roots[other] is some(root) and network.is_benchmark(root)
      }
    }

    search.visit_part(network, mark)
  }

  roots = search.roots.map(root => root else panic("every mark was visited"))
  Parts { roots, order: search.order }
}

// Whether a path leads from each mark's root to the mark, no link leaves a part, and a benchmark's
// root is a benchmark.
pub spec fn Parts.divides(self, network: Network) -> Bool {
  @roots.size == network.fixed_heights.size
    and (every mark, root in @roots {
      root < @roots.size and @roots[root] == root and network.connects(root, mark)
    })
    and (every link in network.links { @roots[link.from] == @roots[link.to] })
    and every mark, root in @roots {
      if network.is_benchmark(mark) { network.is_benchmark(root) }
    }
}

// Whether the order has each mark once.
pub spec fn Parts.orders_every_mark(self) -> Bool {
  (every mark in @order { mark < @roots.size })
    and every mark in 0..@roots.size { @order.count_of(mark) == 1 }
}

// Whether a root is the first of its part in the order, and any other mark comes after a neighbor.
pub spec fn Parts.goes_outward(self, network: Network) -> Bool {
  every at, mark in @order {
    mark < @roots.size
      and if @roots[mark] == mark {
        every earlier in 0..at {
          @order[earlier] < @roots.size and @roots[@order[earlier]] != mark
        }
      } else {
        any earlier in 0..at { network.are_neighbors(mark, @order[earlier]) }
      }
  }
}

// The number of connected parts, including any mark that's on its own.
pub spec fn Parts.count(self) -> Int {
  range_list(0, @roots.size).count(mark => @roots.get(mark) == mark)
}

// Searches breadth first from `root`, unless its part has already been visited.
fn Search.visit_part(edit self, network: Network, root: Size) {
  proved require @has_paths(network) and @has_whole_parts(network) and @orders_visited_marks()
  claim @has_paths(network) and @has_whole_parts(network) and @orders_visited_marks()
  proved require @goes_outward(network)
  claim @goes_outward(network)
  claim @roots[root] is not none and @only_adds(old @roots, root)

  if @roots[root] is not none { return }

  var next = @order.size
  @roots[root] = root
  @order.push(root)
  while next < @order.size {
    // Only a waiting mark can have an unvisited neighbor, so the part is whole once none are left.
    invariant next <= @order.size and @is_spreading(network, root, next)

    mark = @order[next]
    for position, link in network.links_at[mark] {
      invariant @has_paths(network) and @only_adds(old @roots, root) and @roots[root] == root
      invariant @orders_visited_marks() and @goes_outward(network)
      invariant next < @order.size and @order[next] == mark and @is_spreading(network, root, next)
      invariant every done in network.links_at[mark][..position] {
        @roots[network.links[done].other_end(mark)] is not none
      }

      neighbor = network.links[link].other_end(mark)
      proof link_extends_path(network, root, mark, link)
      if @roots[neighbor] is none {
        @roots[neighbor] = root
        @order.push(neighbor)
      }
    }

    next += 1
  }
}

// Returns the heights to hold: each benchmark's, and 0 for the root of a part that has none.
pub fn Parts.held_heights(self, network: Network) -> List<Height?> {
  claim every mark, fixed in network.fixed_heights { fixed is none or result[mark] == fixed }
  claim @holds_roots(network, result)

  var held = network.fixed_heights
  for root in @roots {
    if held[root] is none { held[root] = 0 }
  }

  held
}

// Whether the marks that have a height in `held` are just the benchmarks and the roots.
pub spec fn Parts.holds_roots(self, network: Network, held: [Height?]) -> Bool {
  held.size == network.fixed_heights.size and every mark, height in held {
    (height is not none) == (network.is_benchmark(mark) or @roots.has(mark))
  }
}

// Returns the marks of each part that has no benchmark, by the part's root.
pub fn Parts.cut_off_groups(self, network: Network) -> Map<Size, List<Size>> {
  proved require @divides(network)
  claim every root in @roots { result.has(root) == not network.is_benchmark(root) }
  claim every root, group in result {
    root < @roots.size and @roots[root] == root and @is_part(group, root, @roots.size)
  }

  var groups = Map<Size, List<Size>>()
  for mark, root in @roots {
    invariant every done in 0..mark {
      if not network.is_benchmark(@roots[done]) { groups.has(@roots[done]) }
    }

    invariant every key, group in groups {
      key < @roots.size
        and @roots[key] == key
        and not network.is_benchmark(key)
        and @is_part(group, key, mark)
    }

    if not network.is_benchmark(root) { groups.get_or_insert(root, []).push(mark) }
  }

  groups
}

// Whether `group` lists, once each, just the marks before `end` that have this root.
pub spec fn Parts.is_part(self, group: [Size], root: Size, end: Int) -> Bool {
  end <= @roots.size
    and (every mark in group { mark < end })
    and every mark in 0..end { group.count_of(mark) == Int(@roots[mark] == root) }
}
