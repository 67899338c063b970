// Finds an independent set of loops, and their misclosures.
import ./network { Network }
import ./survey { Meters }

// One link of a loop. It's walked forward if that's from its start to its end.
pub data Step { link: Size, is_forward: Bool }

// The misclosure is in tenths of a millimeter.
pub data Loop { steps: List<Step>, misclosure: Int }

// Returns the mark that the step leaves.
pub fn Step.from(self, network: Network) -> Size {
  link = network.links[@link]
  if @is_forward { link.from } else { link.to }
}

// Whether each step leaves the mark that the one before it reached, the last returns to the first,
// and the misclosure is the sum of their signed differences.
pub spec fn Loop.is_loop_of(self, network: Network) -> Bool {
  is_walk(network, @steps)
    and @steps[@steps.size - 1].to(network) == @steps[0].from(network)
    and @misclosure == @steps.sum(step => step.rise(network))
}

spec fn is_walk(network: Network, steps: [Step]) -> Bool {
  steps.size > 0
    and (every step in steps { step.link < network.links.size })
    and every at in 1..steps.size { steps[at - 1].to(network) == steps[at].from(network) }
}

spec fn Step.to(self, network: Network) -> Size {
  link = network.links[@link]
  if @is_forward { link.to } else { link.from }
}

// The signed difference, in tenths of a millimeter.
spec fn Step.rise(self, network: Network) -> Int {
  link = network.links.get(@link) else return 0
  if @is_forward { link.difference.units } else { -link.difference.units }
}

// Builds the network up a mark at a time, in `order`, where each mark but the first of a part has a
// link to an earlier one. Any further link to an earlier mark closes a loop, which goes back by the
// fewest links. So the loops are small, and each has a link that's in none before it.
pub fn find_loops(network: Network, order: [Size]) -> List<Loop> {
  claim every circuit in result { circuit.is_loop_of(network) }

  var loops = List<Loop>()
  var has_mark = List.filled(network.mark_count(), false)
  var has_link = List.filled(network.links.size, false)
  for mark in order {
    for link in network.links_at[mark] {
      if not has_mark[network.links[link].other_end(mark)] { continue }
      if has_mark[mark] { loops.push(close_loop(network, has_link, mark, link)) }
      has_link[link] = true
      has_mark[mark] = true
    }

    has_mark[mark] = true
  }

  loops
}

// Returns the loop that leaves `start` by `first_link`, and comes back by links in `has_link`.
fn close_loop(network: Network, has_link: [Bool], start: Size, first_link: Size) -> Loop {
  proved require first_link < network.links.size and network.links[first_link].touches(start)
  claim result.is_loop_of(network)

  var steps: List<Step> = [step_from(network, start, first_link)]
  var mark = network.links[first_link].other_end(start)
  ways_back = search(network, has_link, start, mark)
  while mark != start {
    invariant is_walk(network, steps)
    invariant steps[0].from(network) == start and steps[steps.size - 1].to(network) == mark

    link = ways_back.get(mark) else panic("the marks that have been added to a part are connected")
    steps.push(step_from(network, mark, link))
    mark = network.links[link].other_end(mark)
  }

  Loop { steps, misclosure: misclosure(network, steps) }
}

fn step_from(network: Network, mark: Size, link: Size) -> Step {
  Step { link, is_forward: network.links[link].from == mark }
}

// Searches breadth first from `start` until it finds `goal`. For each mark that it finds, it
// returns the link that leads back toward `start`.
fn search(network: Network, has_link: [Bool], start: Size, goal: Size) -> Map<Size, Size> {
  claim every mark, link in result {
    link < network.links.size and network.links[link].touches(mark)
  }

  var ways_back = Map<Size, Size>(), queue = Deque<Size>()
  queue.push_back(start)
  while queue.pop_front() is some(mark) {
    for link in network.links_at[mark] {
      neighbor = network.links[link].other_end(mark)
      if not has_link[link] or neighbor == start or ways_back.has(neighbor) { continue }
      ways_back[neighbor] = link
      if neighbor == goal { return ways_back }
      queue.push_back(neighbor)
    }
  }

  ways_back
}

fn misclosure(network: Network, steps: [Step]) -> Int {
  claim result == steps.sum(step => step.rise(network))

  var total: Meters = 0
  for step in steps {
    difference = network.links[step.link].difference
    total = if step.is_forward { total + difference } else { total - difference }
  }

  total.units
}
