// Finds the bridges. A bridge is a link that's the only way from some mark to any held one.
part proofs/bridges

import ./network { Hops, Link, Network }
import ./survey { Height }

pub data Bridges {
  is_bridge: List<Bool>,      // one for each link
  is_beyond: List<Bool>,      // for each mark, whether a bridge lies between it and the held marks
  crossings: List<Crossing>,  // one for each bridge, outward from the held marks
}

// A bridge, and the one of its marks that's beyond it.
pub data Crossing { link: Size, far_mark: Size }

// A depth-first search from all the held marks, as if they were one. A mark's branch is the mark
// and all that were found through it. Any link that leaves a branch leads back toward the start.
type Tree {
  order: List<Size>,     // the marks that aren't held, as they were found
  ranks: List<Size>,     // for each mark, its place in that order from 1, or 0 if it's held
  ways_in: List<Size?>,  // for each mark that isn't held, the link that it was found by
}

// A mark that the search could go to next, and the link that leads there.
data Lead { link: Size, mark: Size }

// Every connected part needs at least one held mark.
pub fn Bridges.of(network: Network, held: [Height?]) -> Bridges {
  proved require held.size == network.mark_count()
  claim result.are_those_of(network, held)
  claim cross_outward(result.crossings, network.links, held)
  claim every link, is_bridge in result.is_bridge {
    if is_bridge {
      any crossing in result.crossings { crossing.link == link }
    }
  }

  tree = Tree.of(network, held)
  lowest = tree.lowest_ranks(network)
  var is_bridge = List.filled(network.links.size, false)
  var is_beyond = List.filled(network.mark_count(), false)
  var crossings = List<Crossing>()
  for at, mark in tree.order {
    // The marks are judged in the order that they were found, so each crossing leads outward.
    invariant tree.has_marked(network, lowest, is_bridge, is_beyond, at)
    invariant every crossing in crossings {
      near_mark = network.links[crossing.link].other_end(crossing.far_mark)
      tree.ranks[near_mark] < tree.ranks[crossing.far_mark] <= at
    }

    link = tree.ways_in[mark] else panic("the mark was found by a link")
    is_bridge[link] = lowest[mark] >= tree.ranks[mark]
    is_beyond[mark] = is_bridge[link] or is_beyond[network.links[link].other_end(mark)]
    if is_bridge[link] { crossings.push(Crossing { link, far_mark: mark }) }
  }

  proof marks_are_right(tree, network, held, lowest, is_bridge, is_beyond)
  Bridges { is_bridge, is_beyond, crossings }
}

// Whether just the bridges are marked, and just the marks that are beyond one.
pub spec fn Bridges.are_those_of(self, network: Network, held: [Height?]) -> Bool {
  @is_bridge.size == network.links.size
    and @is_beyond.size == held.size
    and (every link, is_bridge in @is_bridge { is_bridge == network.is_bridge(held, link) })
    and every mark, is_beyond in @is_beyond { is_beyond == network.rests_on_one_link(held, mark) }
}

fn Tree.of(network: Network, held: [Height?]) -> Tree {
  proved require held.size == network.mark_count()
  claim result.is_complete(network, held)

  var leads = List<Lead>()
  for mark, height in held {
    invariant every lead in leads {
      lead.is_on(network) and held[lead.start(network)] is not none
    }

    invariant every done in 0..mark {
      if held[done] is not none { has_leads_from(leads, network, done) }
    }

    if height is not none { add_leads(edit leads, network, mark) }
  }

  var tree = Tree {
    order: [],
    ranks: List<Size>.filled(held.size, 0),
    ways_in: List<Size?>.filled(held.size, none),
  }

  while leads.pop() is some(lead) {
    invariant tree.is_tree(network, held) and tree.is_depth_first(network)
    invariant tree.stacks_by_rank(network, held, leads) and tree.has_all_leads(network, held, leads)

    if held[lead.mark] is not none or tree.ways_in[lead.mark] is not none { continue }
    tree.order.push(lead.mark)
    tree.ranks[lead.mark] = tree.order.size
    tree.ways_in[lead.mark] = lead.link
    add_leads(edit leads, network, lead.mark)
  }

  for mark, height in held {
    if height is none and tree.ways_in[mark] is none { panic("every part has a held mark") }
  }

  tree
}

fn add_leads(edit leads: List<Lead>, network: Network, mark: Size) {
  proved require mark < network.mark_count()
  claim leads.size >= old leads.size and leads[..old leads.size] == old leads
  claim every at in old leads.size..leads.size {
    leads[at].is_on(network) and leads[at].start(network) == mark
  }

  claim has_leads_from(leads, network, mark)

  for link in network.links_at[mark] {
    leads.push(Lead { link, mark: network.links[link].other_end(mark) })
  }
}

// For each mark, returns the lowest rank that its branch has or touches, apart from by its way in.
// If that's the mark's own, its way in is the branch's only way out.
fn Tree.lowest_ranks(self, network: Network) -> List<Size> {
  proved require @has_ranks(network)
  claim @has_lowest(network, result)

  var lowest = @ranks
  for at, mark in reverse @order {
    invariant lowest.size == @ranks.size
    invariant every other in 0..lowest.size {
      if @ranks[other] > at {
        @is_lowest(network, lowest, other)
      } else {
        lowest[other] == @ranks[other]
      }
    }

    spec before = lowest
    for position, link in network.links_at[mark] {
      invariant lowest.size == @ranks.size and lowest[mark] <= @ranks[mark]
      invariant every other in 0..lowest.size { other == mark or lowest[other] == before[other] }
      invariant every done in network.links_at[mark][..position] {
        @ways_in[mark] == done or lowest[mark] <= @rank_by(network, before, mark, done)
      }

      invariant lowest[mark] == @ranks[mark] or any index in 0..network.links.size {
        @leaves_by(network, mark, index) and lowest[mark] == @rank_by(network, before, mark, index)
      }

      if @ways_in[mark] == link { continue }
      neighbor = network.links[link].other_end(mark)
      rank = if @ways_in[neighbor] == link { lowest[neighbor] } else { @ranks[neighbor] }
      lowest[mark] = min(lowest[mark], rank)
    }
  }

  lowest
}
