// Weighted least squares for a leveling network.
//
// At the solution, each free mark is at the weighted mean of the heights that its neighbors give
// it. So we remove the marks one at a time, and replace each with the ties that it implies between
// its neighbors. Then we put them back in reverse, and take those means. This is Gaussian
// elimination on the normal equations, except that a weight is never subtracted, so it stays
// accurate when a very short section meets a very long one.
import ./network { Link }
import ./survey { FineMeters, Height, Meters, fine }

// An estimate of how far one node is above another, in meters. That's `weighted_rise / weight`, so
// adding two ties gives their weighted mean.
type Tie { weight: F64 = 0, weighted_rise: F64 = 0 }

// For each node, how far it is above each of its neighbors, where a mark's height is counted from a
// guess at it. The nodes are the marks and then the datum, whose height is 0. The datum takes over
// the ties of every held mark.
type Mesh { ties: List<Map<Size, Tie>> }

// In meters. Floats that are larger than this could drift by 0.01 mm along a line of sections.
const largest_accurate_offset = 100_000.0

// Returns the heights that minimize the sum of each link's squared residual divided by its length.
// `held` has the height of each mark that mustn't move, and every connected part needs at least one
// of those.
pub fn solve(held: [Height?], links: [Link]) -> List<FineMeters> {
  claim result.size == held.size
  claim every mark, fixed in held {
    if fixed is some(height) { result[mark].units == 10 * height.units }
  }

  var guesses: List<Meters> = held.map(height => height else 0)
  var offsets = offsets_from(guesses, held, links)
  if offsets.any(offset => offset.abs() > largest_accurate_offset) {
    for mark, offset in offsets { guesses[mark] += rounded<Meters>(offset) }
    offsets = offsets_from(guesses, held, links)
  }

  List.filled_by(held.size, mark => {
    if held[mark] is some(height) { return fine(height) }
    fine(guesses[mark]) + rounded<FineMeters>(offsets[mark])
  })
}

fn rounded<D: Decimal>(meters: F64) -> D {
  D.from_float(meters, :half_even) else panic("every part has a held mark")
}

// Returns how far the solution is above each guess, in meters. A held mark's guess is its height.
fn offsets_from(guesses: [Meters], held: [Height?], links: [Link]) -> List<F64> {
  var mesh = Mesh.of(guesses, held, links)
  removed = mesh.remove_free_marks(held)

  var offsets = List.filled(held.size, 0.0)
  for mark in reverse removed {
    var total = Tie {}
    for neighbor, tie in mesh.ties[mark] {
      base = if neighbor == mesh.datum() { 0.0 } else { offsets[neighbor] }
      total.add(tie.weight, tie.weight * base + tie.weighted_rise)
    }

    offsets[mark] = total.weighted_rise / total.weight
  }

  offsets
}

fn Tie.add(edit self, weight: F64, weighted_rise: F64) {
  @weight += weight
  @weighted_rise += weighted_rise
}

fn Mesh.of(guesses: [Meters], held: [Height?], links: [Link]) -> Mesh {
  var mesh = Mesh { ties: List.filled(held.size + 1, Map<Size, Tie>()) }
  for link in links {
    from = if held[link.from] is none { link.from } else { mesh.datum() }
    to = if held[link.to] is none { link.to } else { mesh.datum() }
    if from == to { continue }  // A link between held marks can't move anything.

    rise = F64(guesses[link.from] + link.difference - guesses[link.to])
    weight = 1 / F64(link.length)
    mesh.ties[to].get_or_insert(from, Tie {}).add(weight, weight * rise)
    mesh.ties[from].get_or_insert(to, Tie {}).add(weight, -weight * rise)
  }

  mesh
}

fn Mesh.datum(self) -> Size { @ties.size - 1 }

// Returns the marks in the order that they were removed. Taking the one with the fewest neighbors
// first adds few ties, and none along a line of sections.
fn Mesh.remove_free_marks(edit self, held: [Height?]) -> List<Size> {
  var is_waiting = held.map(height => height is none), removed = List<Size>()
  var queue = Heap<(Size, Size)>()
  for mark, is_free in is_waiting {
    if is_free { queue.push((@ties[mark].size, mark), (a, b) => a < b) }
  }

  while queue.pop((a, b) => a < b) is some((neighbor_count, mark)) {
    // A mark is queued again whenever its ties change, so this entry may be out of date.
    if not is_waiting[mark] or neighbor_count != @ties[mark].size { continue }
    @remove(mark)
    is_waiting[mark] = false
    removed.push(mark)
    for neighbor, _ in @ties[mark] {
      if neighbor != @datum() {
        queue.push((@ties[neighbor].size, neighbor), (a, b) => a < b)
      }
    }
  }

  removed
}

// Ties each pair of the mark's neighbors together in its place. The mark keeps its own ties, which
// give its height once theirs are known.
fn Mesh.remove(edit self, mark: Size) {
  star = @ties[mark].map((neighbor, tie) => (neighbor, tie))
  total_weight = star.sum(((_, tie)) => tie.weight)
  for (node, near) in star {
    edit ties = @ties[node]
    _ = ties.swap_remove(mark)
    for (other, far) in star {
      if other == node { continue }
      weight = near.weight * far.weight
      weighted_rise = near.weight * far.weighted_rise - far.weight * near.weighted_rise
      ties.get_or_insert(other, Tie {}).add(weight / total_weight, weighted_rise / total_weight)
    }
  }
}
