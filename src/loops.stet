// Finds an independent set of loops, and their misclosures.
part proofs/loops

import ./bridges { Bridges }
import ./network { Network }
import ./parts { Parts, order_counts_parts }
import ./routes { Routes }
import ./survey { FineMeters, Kilometers, Meters }
import ./walks { Step, is_route, is_walk }
import ./ways { Ways }

// The misclosure is in tenths of a millimeter.
pub data Loop { steps: List<Step>, misclosure: Int }

pub fn Loop.length(self, network: Network) -> Kilometers {
  @steps.sum(step => network.links[step.link].length)
}

// Whether each step leaves the mark that the one before it reached, the last returns to the first,
// and the misclosure is the sum of their signed differences.
pub spec fn Loop.is_loop_of(self, network: Network) -> Bool {
  is_walk(network, @steps)
    and @steps[@steps.size - 1].to(network) == @steps[0].from(network)
    and @misclosure == @steps.sum(step => rise(step, network))
}

// Whether the loop never takes a link twice, in either direction, or comes to a mark twice.
pub spec fn Loop.is_simple(self, network: Network) -> Bool { never_repeats(network, @steps) }

spec fn never_repeats(network: Network, steps: [Step]) -> Bool {
  (every step in steps { step.link < network.links.size }) and every later, step in steps {
    every earlier in 0..later {
      steps[earlier].link != step.link and steps[earlier].to(network) != step.to(network)
    }
  }
}

// Whether each loop starts with a link that no earlier loop takes, so that none of them is a
// combination of the others.
pub spec fn are_independent(loops: [Loop]) -> Bool {
  every later, circuit in loops {
    circuit.steps.size > 0 and every earlier in 0..later {
      every step in loops[earlier].steps { step.link != circuit.steps[0].link }
    }
  }
}

// Whether the signed residuals of the loop's links cancel its misclosure exactly.
pub spec fn Loop.is_closed_by(self, residuals: [FineMeters]) -> Bool {
  @steps.sum(step => correction(step, residuals)) == -10 * @misclosure
}

// The signed residual, in hundredths of a millimeter.
spec fn correction(step: Step, residuals: [FineMeters]) -> Int {
  residual = residuals.get(step.link) else return 0
  if step.is_forward { residual.units } else { -residual.units }
}

// The signed difference, in tenths of a millimeter.
spec fn rise(step: Step, network: Network) -> Int {
  link = network.links.get(step.link) else return 0
  if step.is_forward { link.difference.units } else { -link.difference.units }
}

// Builds the network up a mark at a time, in the parts' order, where each mark but a root has a
// link to an earlier one. Any further link to an earlier mark closes a loop, which goes back by the
// fewest links. So the loops are small, and each has a link that's in none before it.
pub fn find_loops(network: Network, parts: Parts, bridges: Bridges) -> List<Loop> {
  proved require parts.divides(network) and parts.orders_every_mark()
  proved require parts.goes_outward(network) and bridges.is_bridge.size == network.links.size
  claim every circuit in result { circuit.is_loop_of(network) and circuit.is_simple(network) }
  claim are_independent(result)
  claim result.size == network.links.size - network.mark_count() + parts.count()

  var loops = List<Loop>(), ways = Ways.new(network, bridges)
  var routes = Routes.new(network.mark_count())
  var has_mark = List.filled(network.mark_count(), false)
  spec var has_link = List.filled(network.links.size, false)
  for at, mark in parts.order {
    invariant every other in 0..has_mark.size {
      has_mark[other] == (parts.order[..at].count_of(other) > 0)
    }

    // A link is added with the later of its two marks.
    invariant every index, link in network.links {
      has_link[index] == (has_mark[link.from] and has_mark[link.to])
    }

    invariant are_independent(loops) and stay_within(loops, has_link)

    // Each mark but a root takes one link to join its part, and every other link closes a loop.
    invariant has_link.count_of(true)
      == loops.size + at - parts.order[..at].count(other => parts.roots.get(other) == other)

    prove not has_mark[mark]
    spec tree_links = has_link.count_of(true) - loops.size
    spec had_mark = has_mark
    for position, link in network.links_at[mark] {
      invariant every other in 0..has_mark.size {
        other == mark or has_mark[other] == had_mark[other]
      }

      invariant every index, each in network.links {
        has_link[index]
          == ((had_mark[each.from] and had_mark[each.to])
            or (network.links_at[mark][..position].has(index) and had_mark[each.other_end(mark)]))
      }

      invariant are_independent(loops) and stay_within(loops, has_link)
      invariant keeps_up(ways, network, bridges, has_link) and routes.fits(ways)
      invariant has_link.count_of(true) == loops.size + tree_links + Int(has_mark[mark])
      invariant has_mark[mark] == any done in network.links_at[mark][..position] {
        had_mark[network.links[done].other_end(mark)]
      }

      prove not has_link[link]
      neighbor = network.links[link].other_end(mark)
      if not has_mark[neighbor] { continue }
      if has_mark[mark] {
        route = routes.shortest(ways, mark, neighbor)
        loops.push(close_loop(network, mark, link, route))
      }

      if not bridges.is_bridge[link] { ways.add_link(link) }
      spec has_link[link] = true
      has_mark[mark] = true
    }

    prove every earlier in 0..at { had_mark[parts.order[earlier]] }
    prove every index, link in network.links {
      if link.touches(mark) and had_mark[link.other_end(mark)] { has_mark[mark] }
    } by {
      prove network.links_at[mark].has(index)
    }

    // Only a root had no link to an earlier mark.
    prove has_mark[mark] == (parts.roots[mark] != mark)
    has_mark[mark] = true
  }

  proof order_counts_parts(parts)

  loops
}

// Returns the loop that leaves `start` by `first_link`, and comes back along `route`, which leads
// there from `start` by other links.
fn close_loop(network: Network, start: Size, first_link: Size, route: [Step]) -> Loop {
  proved require first_link < network.links.size and network.links[first_link].touches(start)
  proved require is_route(network, route, start, network.links[first_link].other_end(start))
  proved require every step in route { step.link != first_link }
  claim result.is_loop_of(network) and result.is_simple(network)
  claim result.steps.size == route.size + 1 and result.steps[0].link == first_link
  claim every at in 1..result.steps.size { result.steps[at].link == route[route.size - at].link }

  first = step_from(network, start, first_link)
  steps = List.filled_by(route.size + 1, at => {
    if at == 0 { first } else { route[route.size - at].reversed() }
  })

  prove never_repeats(network, steps)
  Loop { steps, misclosure: misclosure(network, steps) }
}

fn step_from(network: Network, mark: Size, link: Size) -> Step {
  Step { link, is_forward: network.links[link].from == mark }
}

fn misclosure(network: Network, steps: [Step]) -> Int {
  claim result == steps.sum(step => rise(step, network))

  var total: Meters = 0
  for step in steps {
    difference = network.links[step.link].difference
    total = if step.is_forward { total + difference } else { total - difference }
  }

  total.units
}
