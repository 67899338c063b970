// Finds the shortest way around each new loop, as a network is built up a link at a time.
//
// A mark that has all its links, and at most two neighbors, is replaced by a way between them. So
// only junctions are left to search, however long the lines are, even if they're run twice or have
// spurs. The search goes from both ends, so it seldom has to fan out where many lines meet.
import ./bridges { Bridges }
import ./network { Link, Network }

// One link, or the two paths that are at this position in `Routes.joins`.
type Path = link(Size) | join(Size)

// A way from one mark to another. Its distance is its count of links.
data Way { distance: Int, first_link: Size, path: Path }

fn Way.is_better_than(self, other: Way) -> Bool {
  (@distance, @first_link) < (other.distance, other.first_link)
}

pub type Routes {
  links_to_come: List<Size>,   // for each mark, how many of its links haven't been added
  ways: List<Map<Size, Way>>,  // for each mark, its best way to each neighbor
  joins: List<(Path, Path)> = [],
  outward: Search,  // from a route's start
  inward: Search,   // from its goal
}

// A bridge is in no loop, so it's never added.
pub fn Routes.new(network: Network, bridges: Bridges) -> Routes {
  Routes {
    links_to_come: network.links_at.map(links => links.count(link => not bridges.is_bridge[link])),
    ways: List.filled(network.mark_count(), Map<Size, Way>()),
    outward: Search.new(network.mark_count()),
    inward: Search.new(network.mark_count()),
  }
}

pub fn Routes.add_link(edit self, index: Size, link: Link) {
  for mark in [link.from, link.to] {
    @add_way(mark, link.other_end(mark), Way { distance: 1, first_link: index, path: :link(index) })
    @links_to_come[mark] -= 1
  }

  var changed: List<Size> = [link.from, link.to]
  while changed.pop() is some(mark) {
    if @links_to_come[mark] > 0 or @ways[mark].size > 2 { continue }
    for neighbor, _ in @ways[mark] { changed.push(neighbor) }
    @bypass(mark)
  }
}

fn Routes.add_way(edit self, from: Size, to: Size, way: Way) {
  edit best = @ways[from].get_or_insert(to, way)
  if way.is_better_than(best) { best = way }
}

// Takes the mark out, and joins its neighbors by the ways that led through it.
fn Routes.bypass(edit self, mark: Size) {
  ways_out = replace(edit @ways[mark], Map())
  for from, _ in ways_out {
    way_in = @ways[from].swap_remove(mark) else panic("a way has one that leads back")
    for to, way_out in ways_out {
      if to == from { continue }
      distance = way_in.distance + way_out.distance
      @add_way(from, to, Way { ..way_in, distance, path: :join(@joins.size) })
      @joins.push((way_in.path, way_out.path))
    }
  }
}

// Returns the fewest links that lead from `start` to `goal`, which both have links to come. Where
// two such routes part, it takes the earlier link.
pub fn Routes.shortest(edit self, start: Size, goal: Size) -> List<Size> {
  @search(start, goal)
  var links = List<Size>(), mark = start
  while mark != goal {
    (next, way) = @best_way(mark) else panic("the marks added to a part are connected")
    @add_links_of(way.path, edit links)
    mark = next
  }

  links
}

fn Routes.add_links_of(self, path: Path, edit links: List<Size>) {
  var waiting: List<Path> = [path]
  while waiting.pop() is some(part) {
    match part {
      :link(link) => links.push(link)
      :join(at) => waiting.extend([@joins[at].1, @joins[at].0])
    }
  }
}

// Returns the best neighbor to go to, among those whose distance to the goal is known, and the way
// there. That way's distance is all the way to the goal.
fn Routes.best_way(self, mark: Size) -> (Size, Way)? {
  var best: (Size, Way)? = none
  for next, step in @ways[mark] {
    rest = @inward.distances[next] else continue
    way = Way { ..step, distance: step.distance + rest }
    if best is not some((_, known)) or way.is_better_than(known) { best = (next, way) }
  }

  best
}

// Finds the marks' distances to the goal. They're exact for each mark that's on a shortest route,
// and may be unknown or too large for any other.
fn Routes.search(edit self, start: Size, goal: Size) {
  @outward.restart(start)
  @inward.restart(goal)
  var shortest = Int.max_value()
  while @outward.queue.peek() is some(near)
      and @inward.queue.peek() is some(far)
      and near.distance + far.distance < shortest {
    // Going on with the side that will then have done less leaves a busy junction until last.
    if @outward.work + @ways[near.mark].size <= @inward.work + @ways[far.mark].size {
      @outward.explore(@ways, @inward, edit shortest)
    } else {
      @inward.explore(@ways, @outward, edit shortest)
    }
  }

  // A mark on a shortest route has its distance by now, unless the outward side explored it.
  while @outward.explored.pop() is some(mark) {
    if @best_way(mark) is some((_, way)) { @inward.reach(mark, way.distance) }
  }
}

data Waiting { distance: Int, mark: Size }

// One side of Dijkstra's search. It's kept from one route to the next, to reuse its lists.
type Search {
  distances: List<Int?>,     // for each mark, the least that's known
  reached: List<Size> = [],  // the marks that have a distance
  queue: Heap<Waiting> = Heap(),
  explored: List<Size> = [],
  work: Int = 0,  // how many ways it has followed
}

fn Search.new(mark_count: Size) -> Search {
  Search { distances: List<Int?>.filled(mark_count, none) }
}

fn Search.restart(edit self, origin: Size) {
  while @reached.pop() is some(mark) { @distances[mark] = none }
  @queue.clear()
  @explored.clear()
  @work = 0
  @reach(origin, 0)
}

fn Search.reach(edit self, mark: Size, distance: Int) {
  if @distances[mark] is some(known) and known <= distance { return }
  @distances[mark] = distance
  @reached.push(mark)
  @queue.push(Waiting { distance, mark }, (a, b) => a.distance < b.distance)
}

// Follows the ways from the nearest mark that's waiting, and lowers `shortest` wherever one meets
// the other side.
fn Search.explore(edit self, ways: [Map<Size, Way>], other_side: Search, edit shortest: Int) {
  nearest = @queue.pop((a, b) => a.distance < b.distance) else panic("a mark is waiting")
  if @distances[nearest.mark] != nearest.distance { return }  // A shorter way was found since.

  @explored.push(nearest.mark)
  @work += ways[nearest.mark].size
  for next, way in ways[nearest.mark] {
    distance = nearest.distance + way.distance
    @reach(next, distance)
    if other_side.distances[next] is some(rest) { shortest = min(shortest, distance + rest) }
  }
}
