// Walks through the network, a link at a time.
import ./network { Network }

// One link of a walk. It's walked forward if that's from its start to its end.
pub data Step { link: Size, is_forward: Bool }

// Returns the mark that the step leaves.
pub fn Step.from(self, network: Network) -> Size {
  link = network.links[@link]
  if @is_forward { link.from } else { link.to }
}

pub fn Step.to(self, network: Network) -> Size {
  link = network.links[@link]
  if @is_forward { link.to } else { link.from }
}

pub fn Step.reversed(self) -> Step { Step { link: @link, is_forward: not @is_forward } }

// Whether there's a step, and each leaves the mark that the one before it reached.
pub spec fn is_walk(network: Network, steps: [Step]) -> Bool {
  steps.size > 0
    and (every step in steps { step.link < network.links.size })
    and every at in 1..steps.size { steps[at - 1].to(network) == steps[at].from(network) }
}
