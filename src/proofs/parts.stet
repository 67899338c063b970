// The search's invariants, and the lemmas that relate roots to paths.
part of parts

spec fn Search.has_paths(self, network: Network) -> Bool {
  @roots.size == network.fixed_heights.size and every mark in 0..@roots.size {
    if @roots[mark] is some(root) {
      root < @roots.size and @roots[root] == root and network.connects(root, mark)
    }
  }
}

spec fn Search.has_whole_parts(self, network: Network) -> Bool {
  @roots.size == network.fixed_heights.size
    and every link in network.links { @roots[link.from] == @roots[link.to] }
}

spec fn Search.orders_visited_marks(self) -> Bool {
  (every mark in @order { mark < @roots.size })
    and every mark in 0..@roots.size { @order.count_of(mark) == Int(@roots[mark] is not none) }
}

spec fn Search.goes_outward(self, network: Network) -> Bool {
  every at, mark in @order {
    mark < @roots.size
      and if @roots[mark] == mark {
        every earlier in 0..at {
          @order[earlier] < @roots.size and @roots[@order[earlier]] != mark
        }
      } else {
        any earlier in 0..at { network.are_neighbors(mark, @order[earlier]) }
      }
  }
}

// Whether the only change since `before` is that some unvisited marks were given this root.
spec fn Search.only_adds(self, before: [Size?], root: Size) -> Bool {
  @roots.size == before.size and every mark in 0..before.size {
    @roots[mark] == before[mark] or (before[mark] is none and @roots[mark] == root)
  }
}

// Whether the marks from `next` on, which are still to be explored, are in this root's part, and a
// link's ends only differ if it leads from one of those to an unvisited mark.
spec fn Search.is_spreading(self, network: Network, root: Size, next: Size) -> Bool {
  @roots.size == network.fixed_heights.size
    and (every at in next..@order.size { @order[at] < @roots.size and @roots[@order[at]] == root })
    and every link in network.links {
      @roots[link.from] == @roots[link.to]
        or (@roots[link.from] is none and @is_waiting(link.to, next))
        or (@roots[link.to] is none and @is_waiting(link.from, next))
    }
}

spec fn Search.is_waiting(self, mark: Size, next: Size) -> Bool {
  any at in next..@order.size { @order[at] == mark }
}

// The roots say which marks are connected, and which reach a benchmark.
pub proof fn roots_tell_paths(parts: Parts, network: Network) {
  require parts.divides(network)
  claim every start in 0..parts.roots.size {
    every end in 0..parts.roots.size {
      if network.connects(start, end) { parts.roots[start] == parts.roots[end] }
    }
  }

  claim every mark, root in parts.roots {
    network.reaches_benchmark(mark) == network.is_benchmark(root)
  }

  prove every start in 0..parts.roots.size {
    every end in 0..parts.roots.size {
      every hops: Hops {
        if network.connects_within(start, end, hops.count) {
          parts.roots[start] == parts.roots[end]
        }
      }
    }
  } by {
    path_stays_in_part(parts, network, start, end, hops.count)
  }
}

proof fn path_stays_in_part(parts: Parts, network: Network, start: Int, end: Int, hops: Int) {
  require parts.divides(network), 0 <= start < parts.roots.size, 0 <= end < parts.roots.size
  claim if network.connects_within(start, end, hops) { parts.roots[start] == parts.roots[end] }
  decreases hops

  if hops <= 0 { return }
  prove every link in network.links {
    if network.connects_within(start, link.from, hops - 1)
        or network.connects_within(start, link.to, hops - 1) {
      parts.roots[start] == parts.roots[link.from]
    }
  } by {
    path_stays_in_part(parts, network, start, link.from, hops - 1)
    path_stays_in_part(parts, network, start, link.to, hops - 1)
  }
}

// The order has as many marks, and as many roots, as the network.
pub proof fn order_counts_parts(parts: Parts) {
  require parts.orders_every_mark()
  claim parts.order.size == parts.roots.size
  claim parts.order.count(mark => parts.roots.get(mark) == mark) == parts.count()

  marks = range_list(0, parts.roots.size)
  order = parts.order.map(mark => Int(mark))
  prove every mark in 0..parts.roots.size {
    marks.count_of(mark) == 1 and order.count_of(mark) == 1
  }

  prove is_permutation(order, marks)
  permutation_sum(order, marks, mark => Int(parts.roots.get(mark) == mark))
}
