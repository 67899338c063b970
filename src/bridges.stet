// Finds what nothing checks. A bridge is a link that's the only way from some mark to any held one.
import ./network { Network }
import ./survey { Height }

pub data Bridges {
  is_bridge: List<Bool>,  // one for each link
  is_beyond: List<Bool>,  // for each mark, whether a bridge lies between it and the held marks
}

// A depth-first search from all the held marks, as if they were one. A mark's branch is the mark
// and all that were found through it. Any link that leaves a branch leads back toward the start.
type Tree {
  order: List<Size>,     // the marks that aren't held, as they were found
  ranks: List<Size>,     // for each mark, its place in that order from 1, or 0 if it's held
  ways_in: List<Size?>,  // for each mark that isn't held, the link that it was found by
}

// A mark that the search could go to next, and the link that leads there.
type Lead { link: Size, mark: Size }

// Every connected part needs at least one held mark.
pub fn Bridges.of(network: Network, held: [Height?]) -> Bridges {
  tree = Tree.of(network, held)
  lowest = tree.lowest_ranks(network)
  var is_bridge = List.filled(network.links.size, false)
  var is_beyond = List.filled(network.mark_count(), false)
  for mark in tree.order {
    link = tree.ways_in[mark] else panic("the mark was found by a link")
    is_bridge[link] = lowest[mark] >= tree.ranks[mark]
    is_beyond[mark] = is_bridge[link] or is_beyond[network.links[link].other_end(mark)]
  }

  Bridges { is_bridge, is_beyond }
}

fn Tree.of(network: Network, held: [Height?]) -> Tree {
  var leads = List<Lead>()
  for mark, height in held {
    if height is not none { add_leads(edit leads, network, mark) }
  }

  var tree = Tree {
    order: [],
    ranks: List<Size>.filled(held.size, 0),
    ways_in: List<Size?>.filled(held.size, none),
  }

  while leads.pop() is some(lead) {
    if held[lead.mark] is not none or tree.ways_in[lead.mark] is not none { continue }
    tree.order.push(lead.mark)
    tree.ranks[lead.mark] = tree.order.size
    tree.ways_in[lead.mark] = lead.link
    add_leads(edit leads, network, lead.mark)
  }

  tree
}

fn add_leads(edit leads: List<Lead>, network: Network, mark: Size) {
  for link in network.links_at[mark] {
    leads.push(Lead { link, mark: network.links[link].other_end(mark) })
  }
}

// For each mark, returns the lowest rank that its branch has or touches, apart from by its way in.
// If that's the mark's own, its way in is the branch's only way out.
fn Tree.lowest_ranks(self, network: Network) -> List<Size> {
  var lowest = @ranks
  for mark in reverse @order {
    for link in network.links_at[mark] {
      if @ways_in[mark] == link { continue }
      neighbor = network.links[link].other_end(mark)
      rank = if @ways_in[neighbor] == link { lowest[neighbor] } else { @ranks[neighbor] }
      lowest[mark] = min(lowest[mark], rank)
    }
  }

  lowest
}
