// What the claims about a tolerance mean, and the lemmas that they need.
part of quality

spec fn Check.size(self) -> Int { max(@misclosure, -@misclosure) }

// Whether each section that's over is listed once, with its own figures, and no other is.
spec fn lists_those_over(listed: [Excess], sections: [Check?]) -> Bool {
  (every excess in listed {
    excess.link < sections.size and sections[excess.link] == excess.check
  })
    and every link, section in sections {
      listed.count(excess => excess.link == link)
        == Int(section is some(check) and check.size() > check.allowance)
    }
}

spec fn has_larger_ratio(check: Check, other: Check) -> Bool {
  check.size() * other.allowance > other.size() * check.allowance
}

// Whether no section is more times over its allowance than one that's listed before it.
spec fn is_worst_first(listed: [Excess]) -> Bool {
  listed.sorted((a, b) => has_larger_ratio(a.check, b.check))
}

proof fn ratios_are_ordered(listed: [Excess]) {
  claim is_strict_weak_order(listed, (a, b) => has_larger_ratio(a.check, b.check))
}

// Holding a mark in each cut-off group makes no difference to the marks that have heights.
proof fn heights_rest_on_benchmarks(network: Network, parts: Parts, held: [Height?]) {
  require parts.divides(network), parts.holds_roots(network, held)
  claim every mark, root in parts.roots {
    if network.is_benchmark(root) {
      network.rests_on_one_link(held, mark)
        == network.rests_on_one_link(network.fixed_heights, mark)
    }
  }

  prove every mark, root in parts.roots {
    every left_out in 0..network.links.size {
      every hops: Hops {
        if network.is_benchmark(root) {
          network.reaches_within(held, mark, left_out, hops.count)
            == network.reaches_within(network.fixed_heights, mark, left_out, hops.count)
        }
      }
    }
  } by {
    path_ends_at_benchmark(network, parts, held, mark, left_out, hops.count)
  }
}

proof fn path_ends_at_benchmark(
  network: Network,
  parts: Parts,
  held: [Height?],
  mark: Size,
  left_out: Int,
  hops: Int,
) {
  require parts.divides(network), parts.holds_roots(network, held)
  require mark < held.size, network.is_benchmark(parts.roots[mark])
  claim network.reaches_within(held, mark, left_out, hops)
    == network.reaches_within(network.fixed_heights, mark, left_out, hops)
  decreases hops

  if hops <= 0 { return }
  prove every link in network.links {
    if link.touches(mark) {
      network.reaches_within(held, link.other_end(mark), left_out, hops - 1)
        == network.reaches_within(network.fixed_heights, link.other_end(mark), left_out, hops - 1)
    }
  } by {
    path_ends_at_benchmark(network, parts, held, link.other_end(mark), left_out, hops - 1)
  }
}
