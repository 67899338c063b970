// Finds the shortest way around each new loop. The search goes from both ends, so it seldom has to
// fan out where many lines meet.
import ./walks { Step }
import ./ways { Way, Ways }

pub type Routes {
  outward: Search,  // from a route's start
  inward: Search,   // from its goal
}

pub fn Routes.new(mark_count: Size) -> Routes {
  Routes { outward: Search.new(mark_count), inward: Search.new(mark_count) }
}

// Returns the fewest steps that lead from `start` to `goal`, which both have links to come. Where
// two such routes part, it takes the earlier link.
pub fn Routes.shortest(edit self, ways: Ways, start: Size, goal: Size) -> List<Step> {
  @search(ways, start, goal)
  var steps = List<Step>(), mark = start
  while mark != goal {
    (next, way) = @inward.best_way(ways, mark) else panic("the marks added to a part are connected")
    ways.add_steps_of(way.path, edit steps)
    mark = next
  }

  steps
}

// Finds the marks' distances to the goal. They're exact for each mark that's on a shortest route,
// and may be unknown or too large for any other.
fn Routes.search(edit self, ways: Ways, start: Size, goal: Size) {
  @outward.restart(start)
  @inward.restart(goal)
  var shortest = Int.max_value()
  while @outward.queue.peek() is some(near)
      and @inward.queue.peek() is some(far)
      and near.distance + far.distance < shortest {
    // Going on with the side that will then have done less leaves a busy junction until last.
    if @outward.work + ways.from[near.mark].size <= @inward.work + ways.from[far.mark].size {
      @outward.explore(ways, @inward, edit shortest)
    } else {
      @inward.explore(ways, @outward, edit shortest)
    }
  }

  // A mark on a shortest route has its distance by now, unless the outward side explored it.
  while @outward.explored.pop() is some(mark) {
    if @inward.best_way(ways, mark) is some((_, way)) { @inward.reach(mark, way.distance) }
  }
}

data Waiting { distance: Int, mark: Size }

// One side of Dijkstra's search. It's kept from one route to the next, to reuse its lists.
type Search {
  distances: List<Int?>,     // for each mark, the least that's known
  reached: List<Size> = [],  // the marks that have a distance
  queue: Heap<Waiting> = Heap(),
  explored: List<Size> = [],
  work: Int = 0,  // how many ways it has followed
}

fn Search.new(mark_count: Size) -> Search {
  Search { distances: List<Int?>.filled(mark_count, none) }
}

fn Search.restart(edit self, origin: Size) {
  while @reached.pop() is some(mark) { @distances[mark] = none }
  @queue.clear()
  @explored.clear()
  @work = 0
  @reach(origin, 0)
}

fn Search.reach(edit self, mark: Size, distance: Int) {
  if @distances[mark] is some(known) and known <= distance { return }
  @distances[mark] = distance
  @reached.push(mark)
  @queue.push(Waiting { distance, mark }, (a, b) => a.distance < b.distance)
}

// Follows the ways from the nearest mark that's waiting, and lowers `shortest` wherever one meets
// the other side.
fn Search.explore(edit self, ways: Ways, other_side: Search, edit shortest: Int) {
  nearest = @queue.pop((a, b) => a.distance < b.distance) else panic("a mark is waiting")
  if @distances[nearest.mark] != nearest.distance { return }  // A shorter way was found since.

  @explored.push(nearest.mark)
  @work += ways.from[nearest.mark].size
  for next, way in ways.from[nearest.mark] {
    distance = nearest.distance + way.distance
    @reach(next, distance)
    if other_side.distances[next] is some(rest) { shortest = min(shortest, distance + rest) }
  }
}

// Returns the best neighbor to go to, among those whose distance to the origin is known, and the
// way there. That way's distance is all the way to the origin.
fn Search.best_way(self, ways: Ways, mark: Size) -> (Size, Way)? {
  var best: (Size, Way)? = none
  for next, leg in ways.from[mark] {
    rest = @distances[next] else continue
    way = Way { ..leg, distance: leg.distance + rest }
    if best is not some((_, known)) or way.is_better_than(known) { best = (next, way) }
  }

  best
}
