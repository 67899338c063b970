// Walks through the network, a link at a time.
import ./network { Network }

// One link of a walk. It's walked forward if that's from its start to its end.
pub data Step { link: Size, is_forward: Bool }

// Returns the mark that the step leaves.
pub fn Step.from(self, network: Network) -> Size {
  link = network.links[@link]
  if @is_forward { link.from } else { link.to }
}

pub spec fn Step.to(self, network: Network) -> Size {
  link = network.links[@link]
  if @is_forward { link.to } else { link.from }
}

pub fn Step.reversed(self) -> Step { Step { link: @link, is_forward: not @is_forward } }

// Whether there's a step, and each leaves the mark that the one before it reached.
pub spec fn is_walk(network: Network, steps: [Step]) -> Bool {
  steps.size > 0
    and (every step in steps { step.link < network.links.size })
    and every at in 1..steps.size { steps[at - 1].to(network) == steps[at].from(network) }
}

// Whether the steps lead from `start` to `end`, and come to no mark twice.
pub spec fn is_route(network: Network, steps: [Step], start: Size, end: Size) -> Bool {
  opaque

  is_walk(network, steps)
    and steps[0].from(network) == start
    and steps[steps.size - 1].to(network) == end
    and every later, step in steps {
      every earlier in 0..=later { steps[earlier].from(network) != step.to(network) }
    }
}

// Whether the mark is between two of the steps.
pub spec fn passes(network: Network, steps: [Step], mark: Size) -> Bool {
  opaque

  any at in 1..steps.size {
    steps[at].link < network.links.size and steps[at].from(network) == mark
  }
}

// Two routes that meet end to end make one, if they share no other mark.
pub proof fn routes_join(
  network: Network,
  first: [Step],
  second: [Step],
  start: Size,
  middle: Size,
  end: Size,
) {
  require is_route(network, first, start, middle), is_route(network, second, middle, end)
  require start != end, not passes(network, first, end), not passes(network, second, start)
  require every mark: Size {
    not (passes(network, first, mark) and passes(network, second, mark))
  }

  claim is_route(network, first + second, start, end)
  claim every mark: Size {
    if passes(network, first + second, mark) {
      mark == middle or passes(network, first, mark) or passes(network, second, mark)
    }
  }

  prove every at in 0..second.size - 1 { passes(network, second, second[at].to(network)) }
}
