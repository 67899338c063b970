// The invariants of finding loops, and why the residuals close them.
part of loops

spec fn stay_within(loops: [Loop], has_link: [Bool]) -> Bool {
  every circuit in loops {
    every step in circuit.steps { step.link < has_link.size and has_link[step.link] }
  }
}

// Numbers the marks in the order that the search found them, from 0 for its start.
spec fn rank(ways_back: Map<Size, Size>, mark: Size) -> Int {
  if ways_back.position(mark) is some(at) { at + 1 } else { 0 }
}

// Whether each way back is a link in `has_link` that leads to a mark that was found earlier.
spec fn lead_back(
  ways_back: Map<Size, Size>,
  network: Network,
  has_link: [Bool],
  start: Size,
) -> Bool {
  not ways_back.has(start) and every mark, link in ways_back {
    link < network.links.size
      and network.links[link].touches(mark)
      and link < has_link.size
      and has_link[link]
      and (network.links[link].other_end(mark) == start
        or ways_back.has(network.links[link].other_end(mark)))
      and rank(ways_back, network.links[link].other_end(mark)) < rank(ways_back, mark)
  }
}

// Residuals that come from one set of levels close every loop, since the levels cancel around it.
pub proof fn levels_close_loops(network: Network, levels: [FineMeters], residuals: [FineMeters]) {
  require network.has_residuals(levels, residuals)
  claim every circuit: Loop {
    if circuit.is_loop_of(network) { circuit.is_closed_by(residuals) }
  }

  prove every circuit: Loop {
    if circuit.is_loop_of(network) { circuit.is_closed_by(residuals) }
  } by {
    walk_climbs_between_levels(network, levels, residuals, circuit.steps)
  }
}

proof fn walk_climbs_between_levels(
  network: Network,
  levels: [FineMeters],
  residuals: [FineMeters],
  steps: [Step],
) {
  require network.has_residuals(levels, residuals), is_walk(network, steps)
  claim 10 * steps.sum(step => step.rise(network)) + steps.sum(step => step.correction(residuals))
    == levels[steps[steps.size - 1].to(network)].units - levels[steps[0].from(network)].units
  decreases steps.size

  if steps.size > 1 {
    walk_climbs_between_levels(network, levels, residuals, steps[..steps.size - 1])
  }
}
