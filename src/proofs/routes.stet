// Why following the search's distances gives a route.
part of routes

// Whether each mark that has a distance, but for the origin, has a way that accounts for it.
spec fn Search.leads_to(self, ways: Ways, origin: Size) -> Bool {
  every mark, distance in @distances {
    if distance is some(known) { mark == origin or @has_way_within(ways, mark, known) }
  }
}

// Whether some way from the mark, plus the distance at its end, comes to no more than the limit.
spec fn Search.has_way_within(self, ways: Ways, mark: Size, limit: Int) -> Bool {
  any next in 0..@distances.size {
    ways.between(mark, next) is some(way)
      and @distances[next] is some(rest)
      and way.distance + rest <= limit
  }
}

// A mark with no distance is farther than any that has one.
spec fn Search.is_closer(self, mark: Size, other: Size) -> Bool {
  mark < @distances.size
    and other < @distances.size
    and @distances[mark] is some(distance)
    and (@distances[other] is not some(known) or distance < known)
}

spec fn Search.is_ahead(self, junction: Size, mark: Size) -> Bool {
  junction == mark or @is_closer(junction, mark)
}

// Whether the steps are a route to `mark` that has touched no junction that's closer than it, and
// no way between those or it.
spec fn Search.has_left_behind(self, ways: Ways, steps: [Step], start: Size, mark: Size) -> Bool {
  is_route(ways.network, steps, start, mark)
    and @is_closer(mark, start)
    and not ways.is_taken_out(start)
    and every passed: Size {
      if passes(ways.network, steps, passed) {
        (ways.is_taken_out(passed) or @is_closer(mark, passed)) and every one: Size {
          every other: Size {
            if ways.passes_between(one, other, passed) {
              not (@is_ahead(one, mark) and @is_ahead(other, mark))
            }
          }
        }
      }
    }
}

proof fn way_extends_route(
  search: Search,
  ways: Ways,
  steps: [Step],
  start: Size,
  mark: Size,
  next: Size,
  more: [Step],
) {
  require if mark == start {
    steps.size == 0
  } else {
    search.has_left_behind(ways, steps, start, mark)
  }

  require ways.between(mark, next) is some(way) and way.path.steps == more
  require search.is_closer(next, mark)
  claim next != start and search.has_left_behind(ways, steps + more, start, next)

  prove not ways.is_taken_out(mark) and not ways.is_taken_out(next)
  prove every passed: Size {
    if passes(ways.network, more, passed) {
      ways.passes_between(mark, next, passed) and ways.is_taken_out(passed)
    }
  }

  if mark != start { routes_join(ways.network, steps, more, start, mark, next) }
}
