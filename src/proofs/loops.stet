// The invariants of finding loops, and why the residuals close them.
part of loops

spec fn stay_within(loops: [Loop], has_link: [Bool]) -> Bool {
  every circuit in loops {
    every step in circuit.steps { step.link < has_link.size and has_link[step.link] }
  }
}

// Whether the ways have been given just the links in `has_link`, apart from the bridges.
spec fn keeps_up(ways: Ways, network: Network, bridges: Bridges, has_link: [Bool]) -> Bool {
  identical(ways.network, network)
    and bridges.is_bridge.size == ways.statuses.size
    and has_link.size == ways.statuses.size
    and every link, status in ways.statuses {
      (status is :bridge) == bridges.is_bridge[link]
        and (status is :bridge or (status is :added) == has_link[link])
    }
}

// Residuals that come from one set of levels close every loop, since the levels cancel around it.
pub proof fn levels_close_loops(network: Network, levels: [FineMeters], residuals: [FineMeters]) {
  require network.has_residuals(levels, residuals)
  claim every circuit: Loop {
    if circuit.is_loop_of(network) { circuit.is_closed_by(residuals) }
  }

  prove every circuit: Loop {
    if circuit.is_loop_of(network) { circuit.is_closed_by(residuals) }
  } by {
    walk_climbs_between_levels(network, levels, residuals, circuit.steps)
  }
}

proof fn walk_climbs_between_levels(
  network: Network,
  levels: [FineMeters],
  residuals: [FineMeters],
  steps: [Step],
) {
  require network.has_residuals(levels, residuals), is_walk(network, steps)
  claim 10 * steps.sum(step => rise(step, network)) + steps.sum(step => correction(step, residuals))
    == levels[steps[steps.size - 1].to(network)].units - levels[steps[0].from(network)].units
  decreases steps.size

  if steps.size > 1 {
    walk_climbs_between_levels(network, levels, residuals, steps[..steps.size - 1])
  }
}
