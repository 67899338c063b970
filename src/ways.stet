// Keeps the ways between junctions, as a network is built up a link at a time.
//
// A mark that has all its links, and at most two neighbors, is replaced by a way between them. So
// only junctions are left to search, however long the lines are, even if they're run twice or have
// spurs.
import ./bridges { Bridges }
import ./network { Network }
import ./walks { Step }

// One step along a link, or the two paths that are at this position in `Ways.joins`.
pub type Path = forward(Size) | backward(Size) | join(Size)

// A way from one mark to another. Its distance is its count of links.
pub data Way { distance: Int, first_link: Size, path: Path }

pub fn Way.is_better_than(self, other: Way) -> Bool {
  (@distance, @first_link) < (other.distance, other.first_link)
}

pub type Ways {
  pub readonly network: read Network,
  pub readonly from: List<Map<Size, Way>>,  // for each mark, its best way to each neighbor
  links_to_come: List<Size>,  // for each mark, how many of its links haven't been added
  joins: List<(Path, Path)> = [],
}

// A bridge is in no loop, so it's never added.
pub fn Ways.new(network: Network, bridges: Bridges) -> Ways {
  Ways {
    network,
    from: List.filled(network.mark_count(), Map<Size, Way>()),
    links_to_come: network.links_at.map(links => links.count(link => not bridges.is_bridge[link])),
  }
}

pub fn Ways.add_link(edit self, index: Size) {
  (start, end) = (@network.links[index].from, @network.links[index].to)
  @links_to_come[start] -= 1
  @links_to_come[end] -= 1
  there = Way { distance: 1, first_link: index, path: :forward(index) }
  back = Way { distance: 1, first_link: index, path: :backward(index) }
  @connect(start, end, there, back)

  var changed: List<Size> = [start, end]
  while changed.pop() is some(mark) {
    if @links_to_come[mark] > 0 or @from[mark].size > 2 { continue }
    for neighbor, _ in @from[mark] { changed.push(neighbor) }
    @bypass(mark)
  }
}

// Takes the mark out. If it has two neighbors, it joins them by the ways that led through it.
fn Ways.bypass(edit self, mark: Size) {
  if @from[mark].size == 1 {
    _ = @disconnect(mark, @from[mark].key_at(0))
  } else if @from[mark].size == 2 {
    (left, right) = (@from[mark].key_at(0), @from[mark].key_at(1))
    (to_left, from_left) = @disconnect(mark, left)
    (to_right, from_right) = @disconnect(mark, right)
    there = @join(from_left, to_right)
    back = @join(from_right, to_left)
    @connect(left, right, there, back)
  }

  @from[mark] = Map()  // This frees its memory.
}

// Adds a way in each direction, unless there's a better one already.
fn Ways.connect(edit self, start: Size, end: Size, there: Way, back: Way) {
  keep_better(edit @from[start], end, there)
  keep_better(edit @from[end], start, back)
}

fn keep_better(edit ways: Map<Size, Way>, neighbor: Size, way: Way) {
  edit best = ways.get_or_insert(neighbor, way)
  if way.is_better_than(best) { best = way }
}

// Removes and returns the way from `start` to `end`, and the way back.
fn Ways.disconnect(edit self, start: Size, end: Size) -> (Way, Way) {
  there = @from[start].swap_remove(end) else panic("the marks are neighbors")
  back = @from[end].swap_remove(start) else panic("a way has one that leads back")
  (there, back)
}

// Returns the way that goes along one and then the other.
fn Ways.join(edit self, first: Way, second: Way) -> Way {
  path = Path.join(@joins.size)
  @joins.push((first.path, second.path))
  Way { distance: first.distance + second.distance, first_link: first.first_link, path }
}

pub fn Ways.add_steps_of(self, path: Path, edit steps: List<Step>) {
  var waiting: List<Path> = [path]
  while waiting.pop() is some(part) {
    match part {
      :forward(link) => steps.push(Step { link, is_forward: true })
      :backward(link) => steps.push(Step { link, is_forward: false })
      :join(at) => waiting.extend([@joins[at].1, @joins[at].0])
    }
  }
}
