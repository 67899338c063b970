// Finds the shortest way around each new loop. The search goes from both ends, so it seldom has to
// fan out where many lines meet.
part proofs/routes

import ./walks { Step, is_route, passes, routes_join }
import ./ways { Way, Ways }

pub type Routes {
  outward: Search,  // from a route's start
  inward: Search,   // from its goal
}

pub fn Routes.new(mark_count: Size) -> Routes {
  Routes { outward: Search.new(mark_count), inward: Search.new(mark_count) }
}

pub spec fn Routes.fits(self, ways: Ways) -> Bool { @inward.distances.size == ways.from.size }

// Returns the fewest steps that lead from `start` to `goal`, which both have links to come. Where
// two such routes part, it takes the earlier link.
pub fn Routes.shortest(edit self, ways: Ways, start: Size, goal: Size) -> List<Step> {
  proved require start != goal and @fits(ways)
  claim @fits(ways)

  // The route follows links that have been added, and comes to no mark twice.
  claim is_route(ways.network, result, start, goal) and ways.has_added(result)

  @search(ways, start, goal)
  var steps = List<Step>(), mark = start
  while mark != goal {
    // Each way leads closer to the goal, so none that's left can cross the route so far.
    invariant if mark == start {
      steps.size == 0
    } else {
      @inward.has_left_behind(ways, steps, start, mark)
    }

    (next, way) = @inward.best_way(ways, mark) else panic("the marks added to a part are connected")
    prove if @inward.distances[mark] is some(known) { @inward.has_way_within(ways, mark, known) }
    prove @inward.is_closer(next, mark)
    proof way_extends_route(@inward, ways, steps, start, mark, next, way.path.steps)
    ways.add_steps_of(way.path, edit steps)
    mark = next
  }

  steps
}

// Finds the marks' distances to the goal. They're exact for each mark that's on a shortest route,
// and may be unknown or too large for any other.
fn Routes.search(edit self, ways: Ways, start: Size, goal: Size) {
  claim @inward.leads_to(ways, goal) and @inward.distances.size == old @inward.distances.size

  @outward.restart(start)
  @inward.restart(goal)
  var shortest = Int.max_value()
  while @outward.queue.peek() is some(near)
      and @inward.queue.peek() is some(far)
      and near.distance + far.distance < shortest {
    // Going on with the side that will then have done less leaves a busy junction until last.
    if @outward.work + ways.from[near.mark].size <= @inward.work + ways.from[far.mark].size {
      @outward.explore(ways, @inward, edit shortest)
    } else {
      @inward.explore(ways, @outward, edit shortest)
    }
  }

  // A mark on a shortest route has its distance by now, unless the outward side explored it.
  while @outward.explored.pop() is some(mark) {
    if @inward.best_way(ways, mark) is some((_, way)) { @inward.reach(mark, way.distance) }
  }
}

data Waiting { distance: Int, mark: Size }

// One side of Dijkstra's search. It's kept from one route to the next, to reuse its lists.
type Search {
  distances: List<Int?>,     // for each mark, the least that's known
  reached: List<Size> = [],  // the marks that have a distance
  queue: Heap<Waiting> = Heap(),
  explored: List<Size> = [],
  work: Int = 0,  // how many ways it has followed
}
  claim every mark, distance in @distances { distance is none or @reached.has(mark) }

fn Search.new(mark_count: Size) -> Search {
  Search { distances: List<Int?>.filled(mark_count, none) }
}

fn Search.restart(edit self, origin: Size) {
  claim every mark, distance in @distances { distance is none or mark == origin }

  while @reached.pop() is some(mark) { @distances[mark] = none }
  @queue.clear()
  @explored.clear()
  @work = 0
  @reach(origin, 0)
}

fn Search.reach(edit self, mark: Size, distance: Int) {
  claim @distances
    == (old @distances).with_item_at(mark, min(old @distances[mark] else distance, distance))

  if @distances[mark] is some(known) and known <= distance { return }
  @distances[mark] = distance
  @reached.push(mark)
  @queue.push(Waiting { distance, mark }, (a, b) => a.distance < b.distance)
}

// Follows the ways from the nearest mark that's waiting, and lowers `shortest` wherever one meets
// the other side.
fn Search.explore(edit self, ways: Ways, other_side: Search, edit shortest: Int) {
  claim every origin: Size {
    if (old self).leads_to(ways, origin) { @leads_to(ways, origin) }
  }

  nearest = @queue.pop((a, b) => a.distance < b.distance) else panic("a mark is waiting")
  if @distances[nearest.mark] != nearest.distance { return }  // A shorter way was found since.

  @explored.push(nearest.mark)
  @work += ways.from[nearest.mark].size
  for next, way in ways.from[nearest.mark] {
    invariant @distances[nearest.mark] == nearest.distance

    distance = nearest.distance + way.distance

    // The way back is as long, so it accounts for this distance.
    prove @has_way_within(ways, next, distance)
    @reach(next, distance)
    if other_side.distances[next] is some(rest) { shortest = min(shortest, distance + rest) }
  }
}

// Returns the best neighbor to go to, among those whose distance to the origin is known, and the
// way there. That way's distance is all the way to the origin.
fn Search.best_way(self, ways: Ways, mark: Size) -> (Size, Way)? {
  claim if result is some((next, way)) {
    next < @distances.size
      and ways.between(mark, next) is some(leg)
      and identical(leg.path, way.path)
      and @distances[next] is some(rest)
      and way.distance == leg.distance + rest
  }

  claim every limit: Int {
    if @has_way_within(ways, mark, limit) { result is some((_, way)) and way.distance <= limit }
  }

  var best: (Size, Way)? = none
  legs = ways.from[mark]
  for at in 0..legs.size {
    invariant every done in 0..at {
      if @distances[legs.key_at(done)] is some(its_rest) {
        best is some((_, known)) and known.distance <= legs.value_at(done).distance + its_rest
      }
    }

    (next, leg) = (legs.key_at(at), legs.value_at(at))
    rest = @distances[next] else continue
    way = Way { ..leg, distance: leg.distance + rest }
    if best is not some((_, known)) or way.is_better_than(known) { best = (next, way) }
  }

  best
}
