// What the claims about the ways mean, and the lemmas that they need.
part of ways

pub spec fn Ways.between(self, start: Size, end: Size) -> Way? {
  if start < @from.size { @from[start].get(end) } else { none }
}

// Whether the way is a route between these marks, along links that have been added.
pub spec fn Ways.leads(self, way: Way, start: Size, end: Size) -> Bool {
  way.distance > 0
    and @has_path(way.path)
    and is_route(@network, way.path.steps, start, end)
    and @has_added(way.path.steps)
}

pub spec fn Ways.has_added(self, steps: [Step]) -> Bool {
  every step in steps {
    step.link < @statuses.size and @statuses[step.link] is :added
  }
}

pub spec fn Ways.has_path(self, path: Path) -> Bool { path.matches(@joins) }

// Whether the path's steps are what its shape stands for.
spec fn Path.matches(self, joins: [(Path, Path)]) -> Bool {
  match @shape {
    :forward(link) => @steps == [Step { link, is_forward: true }]
    :backward(link) => @steps == [Step { link, is_forward: false }]
    :join(at) => at < joins.size and @steps == joins[at].0.steps + joins[at].1.steps
  }
}

pub spec fn Ways.passes_between(self, start: Size, end: Size, mark: Size) -> Bool {
  @between(start, end) is some(way) and passes(@network, way.path.steps, mark)
}

// Whether the mark has no ways, and will never get any.
pub spec fn Ways.is_taken_out(self, mark: Size) -> Bool {
  mark < @links_to_come.size
    and @links_to_come[mark] == 0
    and every other: Size { @between(mark, other) is none }
}

// Whether no way passes the mark.
spec fn Ways.is_unused(self, mark: Size) -> Bool {
  every start: Size {
    every end: Size { not @passes_between(start, end, mark) }
  }
}

spec fn Ways.has_same_links(self, before: Ways) -> Bool {
  identical(@network, before.network)
    and identical(@statuses, before.statuses)
    and identical(@links_to_come, before.links_to_come)
}

spec fn count_to_come(links: [Size], statuses: [Status]) -> Int {
  links.count(link => statuses.get(link) == :to_come)
}

// The steps of the paths on a stack, from its top down.
spec fn steps_of_stack(paths: [Path]) -> [Step] {
  top = paths.last() else return []
  top.steps + steps_of_stack(paths[..paths.size - 1])
}

proof fn adding_counts_down(network: Network, statuses: [Status], index: Size) {
  require statuses.size == network.links.size, index < statuses.size, statuses[index] is :to_come
  claim every mark, links in network.links_at {
    count_to_come(links, statuses)
      == count_to_come(links, statuses.with_item_at(index, :added))
        + Int(network.links[index].touches(mark))
  }
}
