// Keeps the ways between junctions, as a network is built up a link at a time.
//
// A mark that has all its links, and at most two neighbors, is replaced by a way between them. So
// only junctions are left to search, however long the lines are, even if they're run twice or have
// spurs.
part proofs/ways

import ./bridges { Bridges }
import ./network { Network }
import ./walks { Step, is_route, passes, routes_join }

// One step along a link, or the two paths that are at this position in `Ways.joins`.
pub type Shape = forward(Size) | backward(Size) | join(Size)

// The steps are what the shape stands for. Only proofs keep them.
pub data Path { shape: Shape, steps: ProofOnly<List<Step>> }

// Where a link stands, which only proofs keep.
pub type Status = bridge | to_come | added

// A way from one mark to another. Its distance is its count of links.
pub data Way { distance: Int, first_link: Size, path: Path }

pub fn Way.is_better_than(self, other: Way) -> Bool {
  (@distance, @first_link) < (other.distance, other.first_link)
}

pub type Ways {
  pub readonly network: read Network,
  pub readonly from: List<Map<Size, Way>>,  // for each mark, its best way to each neighbor
  links_to_come: List<Size>,  // for each mark, how many of its links haven't been added
  joins: List<(Path, Path)> = [],
  pub readonly statuses: ProofOnly<List<Status>>,  // one for each link
}
  claim @from.size == @network.mark_count() and @links_to_come.size == @from.size
  claim @statuses.size == @network.links.size
  claim every mark, count in @links_to_come {
    count == count_to_come(@network.links_at[mark], @statuses)
  }
  claim every (first, second) in @joins { first.matches(@joins) and second.matches(@joins) }

  // Each way is a route along added links, and has one of the same distance that leads back.
  claim every start: Size {
    every end: Size {
      if @between(start, end) is some(way) {
        start != end
          and @leads(way, start, end)
          and @between(end, start) is some(back)
          and back.distance == way.distance
      }
    }
  }

  // A way only passes marks that have been taken out for good.
  claim every start: Size {
    every end: Size {
      every mark: Size {
        if @passes_between(start, end, mark) { @is_taken_out(mark) }
      }
    }
  }

  // Two ways only share such a mark if they're between the same two junctions.
  claim every start: Size {
    every end: Size {
      every mark: Size {
        if @passes_between(start, end, mark) {
          every other_start: Size {
            every other_end: Size {
              if @passes_between(other_start, other_end, mark) {
                (other_start == start and other_end == end)
                  or (other_start == end and other_end == start)
              }
            }
          }
        }
      }
    }
  }

// A bridge is in no loop, so it's never added.
pub fn Ways.new(network: Network, bridges: Bridges) -> Ways {
  proved require bridges.is_bridge.size == network.links.size
  claim identical(result.network, network)
  claim every link, status in result.statuses {
    status == if bridges.is_bridge[link] { Status.bridge } else { Status.to_come }
  }

  Ways {
    network,
    from: List.filled(network.mark_count(), Map<Size, Way>()),
    links_to_come: network.links_at.map(links => links.count(link => not bridges.is_bridge[link])),
    statuses: proof_only(
      bridges.is_bridge.map(is_bridge => if is_bridge { Status.bridge } else { Status.to_come })
    ),
  }
}

pub fn Ways.add_link(edit self, index: Size) {
  proved require index < @statuses.size and @statuses[index] is :to_come
  claim identical(@network, old @network)
    and @statuses == (old @statuses).with_item_at(index, :added)

  (start, end) = (@network.links[index].from, @network.links[index].to)
  proof adding_counts_down(@network, @statuses, index)
  prove not @is_taken_out(start) and not @is_taken_out(end)
  @links_to_come[start] -= 1
  @links_to_come[end] -= 1
  @statuses = proof_only(@statuses.with_item_at(index, :added))
  (forward, backward) =
    (Step { link: index, is_forward: true }, Step { link: index, is_forward: false })
  @connect(start, end, Way.along(forward), Way.along(backward))

  var changed: List<Size> = [start, end]
  while changed.pop() is some(mark) {
    if @links_to_come[mark] > 0 or @from[mark].size > 2 { continue }
    for neighbor, _ in @from[mark] { changed.push(neighbor) }
    @bypass(mark)
  }
}

fn Way.along(step: Step) -> Way {
  shape: Shape = if step.is_forward { :forward(step.link) } else { :backward(step.link) }
  Way { distance: 1, first_link: step.link, path: Path { shape, steps: proof_only([step]) } }
}

// Takes the mark out. If it has two neighbors, it joins them by the ways that led through it.
fn Ways.bypass(edit self, mark: Size) {
  proved require mark < @from.size and @links_to_come[mark] == 0 and @from[mark].size <= 2
  claim @has_same_links(old self)

  if @from[mark].size == 1 {
    _ = @disconnect(mark, @from[mark].key_at(0))
  } else if @from[mark].size == 2 {
    (left, right) = (@from[mark].key_at(0), @from[mark].key_at(1))
    prove @between(mark, left) is not none and @between(mark, right) is not none
    prove @between(left, mark) is not none and @between(right, mark) is not none
    prove @is_unused(left) and @is_unused(right) and @is_unused(mark)
    (to_left, from_left) = @disconnect(mark, left)
    (to_right, from_right) = @disconnect(mark, right)
    proof routes_join(@network, from_left.path.steps, to_right.path.steps, left, mark, right)
    proof routes_join(@network, from_right.path.steps, to_left.path.steps, right, mark, left)
    there = @join(from_left, to_right)
    back = @join(from_right, to_left)
    prove @is_taken_out(mark) and @is_unused(mark)
    @connect(left, right, there, back)
  }

  @from[mark].shrink_to_fit()  // It's empty now, so this frees its memory.
}

// Adds a way in each direction, unless there's a better one already.
fn Ways.connect(edit self, start: Size, end: Size, there: Way, back: Way) {
  proved require start < @from.size and end < @from.size and start != end
  proved require @is_unused(start) and @is_unused(end) and there.distance == back.distance
  proved require @leads(there, start, end) and @leads(back, end, start)
  proved require every mark: Size {
    if passes(@network, there.path.steps, mark) or passes(@network, back.path.steps, mark) {
      @is_taken_out(mark) and @is_unused(mark) and mark != start and mark != end
    }
  }

  claim @has_same_links(old self)

  keep_better(edit @from[start], end, there)
  keep_better(edit @from[end], start, back)
}

fn keep_better(edit ways: Map<Size, Way>, neighbor: Size, way: Way) {
  edit best = ways.get_or_insert(neighbor, way)
  if way.is_better_than(best) { best = way }
}

// Removes and returns the way from `start` to `end`, and the way back.
fn Ways.disconnect(edit self, start: Size, end: Size) -> (Way, Way) {
  proved require @between(start, end) is not none
  claim @has_same_links(old self) and identical(@joins, old @joins)
  claim identical((old self).between(start, end), some(result.0))
  claim identical((old self).between(end, start), some(result.1))
  claim @from[start].size == old @from[start].size - 1
  claim every one: Size {
    every other: Size {
      if (one == start and other == end) or (one == end and other == start) {
        @between(one, other) is none
      } else {
        identical(@between(one, other), (old self).between(one, other))
      }
    }
  }

  // No way is left that passes these ways' marks, and no mark is brought back into use.
  claim every mark: Size {
    if passes(@network, result.0.path.steps, mark) or passes(@network, result.1.path.steps, mark) {
      (old self).is_taken_out(mark) and not (old self).is_unused(mark) and @is_unused(mark)
    }
  }

  claim every mark: Size {
    if (old self).is_unused(mark) { @is_unused(mark) }
  }

  claim every mark: Size {
    if (old self).is_taken_out(mark) { @is_taken_out(mark) }
  }

  spec before = self
  there = @from[start].swap_remove(end) else panic("the marks are neighbors")
  back = @from[end].swap_remove(start) else panic("a way has one that leads back")
  prove every mark: Size {
    if passes(@network, there.path.steps, mark) { before.passes_between(start, end, mark) }
  }

  prove every mark: Size {
    if passes(@network, back.path.steps, mark) { before.passes_between(end, start, mark) }
  }

  (there, back)
}

// Returns the way that goes along one and then the other.
fn Ways.join(edit self, first: Way, second: Way) -> Way {
  proved require first.path.matches(@joins) and second.path.matches(@joins)
  claim @has_same_links(old self) and identical(@from, old @from)
  claim identical(@joins, old @joins + [(first.path, second.path)])
  claim result.path.matches(@joins) and result.path.steps == first.path.steps + second.path.steps
  claim result.distance == first.distance + second.distance

  path = Path { shape: :join(@joins.size), steps: proof_only(first.path.steps + second.path.steps) }
  @joins.push((first.path, second.path))
  Way { distance: first.distance + second.distance, first_link: first.first_link, path }
}

pub fn Ways.add_steps_of(self, path: Path, edit steps: List<Step>) {
  proved require @has_path(path)
  claim steps == old steps + path.steps

  var waiting: List<Path> = [path]
  while waiting.pop() is some(part) {
    invariant every each in waiting { each.matches(@joins) }
    invariant steps + steps_of_stack(waiting) == old steps + path.steps

    match part.shape {
      :forward(link) => steps.push(Step { link, is_forward: true })
      :backward(link) => steps.push(Step { link, is_forward: false })
      :join(at) => {
        waiting.push(@joins[at].1)
        waiting.push(@joins[at].0)
      }
    }
  }
}
