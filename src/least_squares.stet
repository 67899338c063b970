// Weighted least squares for a leveling network.
//
// At the solution, each free mark is at the weighted mean of the heights that its neighbors give
// it. So we remove the marks one at a time, and replace each with the ties that it implies between
// its neighbors. Then we put them back in reverse, and take those means. This is Gaussian
// elimination on the normal equations, except that a weight is never subtracted, so it stays
// accurate when a very short section meets a very long one.
//
// The same removals give the equivalent lengths, which say how well a result is checked.
import ./bridges { Crossing, cross_outward }
import ./network { Link }
import ./real { Real, Wide, from_decimal, whole }
import ./survey { FineMeters, Height, Meters, fine }

// An estimate of how far one node is above another, in meters. That's `weighted_rise / weight`, so
// adding two ties gives their weighted mean.
type Tie<R: Real> { weight: R, weighted_rise: R }

// For each node, how far it is above each of its neighbors, where a mark's height is counted from a
// guess at it. The nodes are the marks and then the datum, whose height is 0. The datum takes over
// the ties of every held mark.
type Mesh<R: Real> { ties: List<Map<Size, Tie<R>>> }

// In meters. Floats that are larger than this could drift by 0.01 mm along a line of sections.
const largest_accurate_offset = 100_000.0

// Returns the heights that minimize the sum of each link's squared residual divided by its length.
// `held` has the height of each mark that mustn't move, and every connected part needs at least one
// of those.
//
// Nothing pulls on a bridge, so its two marks share a node, and their guesses differ by just what
// was observed. They're then rounded the same way even at an exact half, and a spur can't drift.
pub fn solve(held: [Height?], links: [Link], crossings: [Crossing]) -> List<FineMeters> {
  proved require cross_outward(crossings, links, held)
  claim result.size == held.size
  claim every mark, fixed in held {
    if fixed is some(height) { result[mark].units == 10 * height.units }
  }

  claim every crossing in crossings { links[crossing.link].is_uncorrected(result) }

  var guesses: List<Meters> = held.map(height => height else 0), nodes = nodes_of(held)
  for at, crossing in crossings {
    invariant every mark, fixed in held {
      if fixed is some(height) { guesses[mark] == height and nodes[mark] == held.size }
    }

    invariant every done in crossings[..at] { shares_node(links[done.link], guesses, nodes) }

    link = links[crossing.link]
    near = link.other_end(crossing.far_mark)
    nodes[crossing.far_mark] = nodes[near]
    guesses[crossing.far_mark] = guesses[near]
      + if near == link.from { link.difference } else { -link.difference }
  }

  var offsets = offsets_from(guesses, nodes, links)
  if offsets.any(offset => offset.abs() > largest_accurate_offset) {
    guesses = moved(guesses, nodes, offsets)
    offsets = offsets_from(guesses, nodes, links)
  }

  moved(guesses.map(guess => fine(guess)), nodes, offsets)
}

// Whether the link's marks have one node, and guesses that differ by what was observed.
spec fn shares_node(link: Link, guesses: [Meters], nodes: [Size]) -> Bool {
  link.from < guesses.size
    and link.to < guesses.size
    and nodes.size == guesses.size
    and nodes[link.from] == nodes[link.to]
    and guesses[link.to].units - guesses[link.from].units == link.difference.units
}

// Adds to each guess the offset of its mark's node, rounded to the guess's places.
fn moved<D: Decimal>(guesses: [D], nodes: [Size], offsets: [F64]) -> List<D> {
  proved require nodes.size == guesses.size
  claim result.size == guesses.size
  claim every mark, node in nodes { node != nodes.size or result[mark] == guesses[mark] }
  claim every mark, node in nodes {
    every other in 0..nodes.size {
      if nodes[other] == node {
        result[mark].units - result[other].units == guesses[mark].units - guesses[other].units
      }
    }
  }

  moves = offsets.map(meters => {
    D.from_float(meters, :half_even) else panic("every part has a held mark")
  })

  List.filled_by(guesses.size, mark => {
    if nodes[mark] == nodes.size { guesses[mark] } else { guesses[mark] + moves[nodes[mark]] }
  })
}

// How the solution fits one link, before any rounding. The residual is in meters. The equivalent
// length is between the link's marks, in kilometers, and counts the link itself.
pub data Fit { residual: Wide, equivalent_length: Wide }

pub data Analysis {
  fits: List<Fit>,              // one for each link
  lengths_to_held: List<Wide>,  // for each mark, its equivalent length to all the held marks
}

// Solves again in wide numbers, and finds the equivalent lengths. Floats won't do, since a short
// link in a long route differs from its equivalent length only in their last digits.
pub fn analyze(held: [Height?], links: [Link]) -> Analysis {
  guesses: List<Meters> = held.map(height => height else 0)
  nodes = nodes_of(held)
  var mesh = Mesh<Wide>.of(guesses, nodes, links)
  removed = mesh.remove_free_marks(nodes)
  offsets = mesh.offsets(removed)
  spans = mesh.spans(removed)
  fits = links.map(link => {
    rise: Wide = from_decimal(rise_above_guesses(link, guesses))
    Fit {
      residual: offsets[link.to].minus(offsets[link.from]).minus(rise),
      equivalent_length: spans.between(nodes[link.from], nodes[link.to]),
    }
  })

  lengths_to_held = nodes.map(node => spans.between(node, mesh.datum()))
  Analysis { fits, lengths_to_held }
}

// Returns how far the solution is above each node's guess, in meters. A held mark's guess is its
// height.
fn offsets_from(guesses: [Meters], nodes: [Size], links: [Link]) -> List<F64> {
  var mesh = Mesh<F64>.of(guesses, nodes, links)
  removed = mesh.remove_free_marks(nodes)
  mesh.offsets(removed)
}

// Puts the marks back in reverse, and returns how far each is above its guess.
fn Mesh.offsets(self, removed: [Size]) -> List<R> {
  var offsets = List.filled(@datum(), whole<R>(0))
  for mark in reverse removed {
    var total = Tie<R>.empty()
    for neighbor, tie in @ties[mark] {
      base = if neighbor == @datum() { whole<R>(0) } else { offsets[neighbor] }
      total.add(tie.weight, tie.weight.times(base).plus(tie.weighted_rise))
    }

    offsets[mark] = total.weighted_rise.over(total.weight)
  }

  offsets
}

fn Tie.empty() -> Tie<R> { Tie { weight: whole<R>(0), weighted_rise: whole<R>(0) } }

fn Tie.add(edit self, weight: R, weighted_rise: R) {
  @weight = @weight.plus(weight)
  @weighted_rise = @weighted_rise.plus(weighted_rise)
}

fn Mesh.of(guesses: [Meters], nodes: [Size], links: [Link]) -> Mesh<R> {
  var mesh = Mesh { ties: List.filled(nodes.size + 1, Map<Size, Tie<R>>()) }
  for link in links {
    (from, to) = (nodes[link.from], nodes[link.to])
    if from == to { continue }  // A link within one node can't move anything.

    rise: R = from_decimal(rise_above_guesses(link, guesses))
    weight = whole<R>(1).over(from_decimal(link.length))
    mesh.ties[to].get_or_insert(from, Tie.empty()).add(weight, weight.times(rise))
    mesh.ties[from].get_or_insert(to, Tie.empty()).add(weight, weight.times(rise).negated())
  }

  mesh
}

// Returns each mark's node. A held mark's is the datum.
fn nodes_of(held: [Height?]) -> List<Size> {
  List<Size>.filled_by(held.size, mark => if held[mark] is none { mark } else { held.size })
}

fn rise_above_guesses(link: Link, guesses: [Meters]) -> Meters {
  guesses[link.from] + link.difference - guesses[link.to]
}

fn Mesh.datum(self) -> Size { @ties.size - 1 }

// Returns the marks in the order that they were removed. Taking the one with the fewest neighbors
// first adds few ties, and none along a line of sections.
fn Mesh.remove_free_marks(edit self, nodes: [Size]) -> List<Size> {
  var is_waiting = List.filled_by(nodes.size, mark => nodes[mark] == mark), removed = List<Size>()
  var queue = Heap<(Size, Size)>()
  for mark, is_free in is_waiting {
    if is_free { queue.push((@ties[mark].size, mark), (a, b) => a < b) }
  }

  while queue.pop((a, b) => a < b) is some((neighbor_count, mark)) {
    // A mark is queued again whenever its ties change, so this entry may be out of date.
    if not is_waiting[mark] or neighbor_count != @ties[mark].size { continue }
    @remove(mark)
    is_waiting[mark] = false
    removed.push(mark)
    for neighbor, _ in @ties[mark] {
      if neighbor != @datum() {
        queue.push((@ties[neighbor].size, neighbor), (a, b) => a < b)
      }
    }
  }

  removed
}

// Ties each pair of the mark's neighbors together in its place. The mark keeps its own ties, which
// give its height once theirs are known.
fn Mesh.remove(edit self, mark: Size) {
  star = @ties[mark].map((neighbor, tie) => (neighbor, tie))
  total_weight = @total_weight(mark)
  for (node, near) in star {
    edit ties = @ties[node]
    _ = ties.swap_remove(mark)
    for (other, far) in star {
      if other == node { continue }
      weight = near.weight.times(far.weight)
      weighted_rise =
        near.weight.times(far.weighted_rise).minus(far.weight.times(near.weighted_rise))
      edit tie = ties.get_or_insert(other, Tie.empty())
      tie.add(weight.over(total_weight), weighted_rise.over(total_weight))
    }
  }
}

fn Mesh.total_weight(self, mark: Size) -> R {
  var total = whole<R>(0)
  for _, tie in @ties[mark] { total = total.plus(tie.weight) }
  total
}

// For each node, its equivalent length to the datum, and to each neighbor that it had when it was
// removed. That covers every link's two ends, and every pair of one mark's neighbors.
type Spans<R: Real> { lengths: List<Map<Size, R>> }

fn Spans.between(self, node: Size, other: Size) -> R {
  if node == other { return whole<R>(0) }
  @lengths[node].get(other) else @lengths[other].get(node) else panic("the two nodes were tied")
}

// Puts the marks back in reverse. An equivalent length is the variance of a height difference, and
// a mark is at the weighted mean of its neighbors, with a variance of one over its total weight. So
// its length to another node is that variance, plus the mean of its neighbors' lengths to the node,
// minus half the mean of their lengths to each other.
fn Mesh.spans(self, removed: [Size]) -> Spans<R> {
  var spans = Spans { lengths: List.filled(@ties.size, Map<Size, R>()) }
  for mark in reverse removed {
    total_weight = @total_weight(mark)
    var shares = @ties[mark].map((neighbor, tie) => (neighbor, tie.weight.over(total_weight)))
    if not @ties[mark].has(@datum()) { shares.push((@datum(), whole<R>(0))) }

    var means = List.filled(shares.size, whole<R>(0))
    var common = whole<R>(1).over(total_weight)
    for at, (node, share) in shares {
      for earlier, (other, other_share) in shares[..at] {
        length = spans.between(node, other)
        means[at] = means[at].plus(other_share.times(length))
        means[earlier] = means[earlier].plus(share.times(length))
      }

      // So far this mean only covers the earlier neighbors, so each pair is counted once.
      common = common.minus(share.times(means[at]))
    }

    for at, (node, _) in shares { spans.lengths[mark][node] = common.plus(means[at]) }
  }

  spans
}
