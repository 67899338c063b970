// Weighted least squares for a leveling network. Each mark gets a guess at its height and a node of
// a mesh, which finds how far the marks of each node have to move from their guesses.
import ./bridges { Crossing, cross_outward }
import ./mesh { Mesh, datum }
import ./network { Link }
import ./real { Real, Wide, from_decimal }
import ./survey { FineMeters, Height, Meters, fine }

// For each mark, its node and its guess. Marks that share a node move together, and those at the
// datum don't move.
type Placement { nodes: List<Size>, guesses: List<Meters> }

// In meters. Floats that are larger than this could drift by 0.01 mm along a line of sections.
const largest_accurate_offset = 100_000.0

// Returns the heights that minimize the sum of each link's squared residual divided by its length.
// `held` has the height of each mark that mustn't move, and every connected part needs at least one
// of those.
pub fn solve(held: [Height?], links: [Link], crossings: [Crossing]) -> List<FineMeters> {
  proved require cross_outward(crossings, links, held)
  claim result.size == held.size
  claim every mark, fixed in held {
    if fixed is some(height) { result[mark].units == 10 * height.units }
  }

  claim every crossing in crossings { links[crossing.link].is_uncorrected(result) }

  var placement = Placement.of(held)
  placement.join_bridges(crossings, links, held)
  offsets = placement.accurate_offsets(links)
  moved(placement.guesses.map(guess => fine(guess)), placement.nodes, offsets)
}

// Puts each held mark at the datum, with its height as its guess. Any other has a node to itself.
fn Placement.of(held: [Height?]) -> Placement {
  claim result.holds(held)

  Placement {
    nodes: List<Size>.filled_by(held.size, mark => if held[mark] is none {
      mark + 1
    } else {
      datum
    }),
    guesses: held.map(height => height else 0),
  }
}

// Nothing pulls on a bridge, so its two marks can share a node, with guesses that differ by just
// what was observed. They're then rounded the same way even at an exact half, and a spur can't
// drift.
fn Placement.join_bridges(edit self, crossings: [Crossing], links: [Link], held: [Height?]) {
  proved require cross_outward(crossings, links, held) and @holds(held)
  claim @holds(held)
  claim every crossing in crossings { @joins_ends(links[crossing.link]) }

  for at, crossing in crossings {
    invariant @holds(held)
    invariant every done in crossings[..at] { @joins_ends(links[done.link]) }

    link = links[crossing.link]
    near_mark = link.other_end(crossing.far_mark)
    @nodes[crossing.far_mark] = @nodes[near_mark]
    @guesses[crossing.far_mark] = @guesses[near_mark]
      + if near_mark == link.from { link.difference } else { -link.difference }
  }
}

// Whether each held mark is at the datum, with its height as its guess.
spec fn Placement.holds(self, held: [Height?]) -> Bool {
  @nodes.size == held.size and @guesses.size == held.size and every mark, fixed in held {
    if fixed is some(height) { @nodes[mark] == datum and @guesses[mark] == height }
  }
}

// Whether the link's marks have one node, and guesses that differ by what was observed.
spec fn Placement.joins_ends(self, link: Link) -> Bool {
  link.from < @guesses.size
    and link.to < @guesses.size
    and @nodes.size == @guesses.size
    and @nodes[link.from] == @nodes[link.to]
    and @guesses[link.to].units - @guesses[link.from].units == link.difference.units
}

// Returns how far each node has to move, in meters. If that's too far for floats, it moves the
// guesses and solves again.
fn Placement.accurate_offsets(edit self, links: [Link]) -> List<F64> {
  proved require @nodes.size == @guesses.size

  offsets = @mesh<F64>(links).offsets()
  if not offsets.any(offset => offset.abs() > largest_accurate_offset) { return offsets }
  @guesses = moved(@guesses, @nodes, offsets)
  @mesh<F64>(links).offsets()
}

// Returns the links' mesh, with its free nodes removed.
fn Placement.mesh<R: Real>(self, links: [Link]) -> Mesh<R> {
  var mesh = Mesh<R>.new(@nodes.size + 1)  // There's room for the datum, and a node for each mark.
  for link in links {
    mesh.observe(@nodes[link.from], @nodes[link.to], @rise_above_guesses(link), link.length)
  }

  mesh.remove_free_nodes()
  mesh
}

fn Placement.rise_above_guesses(self, link: Link) -> Meters {
  @guesses[link.from] + link.difference - @guesses[link.to]
}

// Adds to each guess the offset of its mark's node, rounded to the guess's places.
fn moved<D: Decimal>(guesses: [D], nodes: [Size], offsets: [F64]) -> List<D> {
  proved require nodes.size == guesses.size
  claim result.size == guesses.size
  claim every mark, node in nodes { node != datum or result[mark] == guesses[mark] }
  claim every mark, node in nodes {
    every other in 0..nodes.size {
      if nodes[other] == node {
        result[mark].units - result[other].units == guesses[mark].units - guesses[other].units
      }
    }
  }

  moves = offsets.map(meters => {
    D.from_float(meters, :half_even) else panic("every part has a held mark")
  })

  List.filled_by(guesses.size, mark => {
    if nodes[mark] == datum { guesses[mark] } else { guesses[mark] + moves[nodes[mark]] }
  })
}

// How the solution fits one link, before any rounding. The residual is in meters. The equivalent
// length is between the link's marks, in kilometers, and counts the link itself.
pub data Fit { residual: Wide, equivalent_length: Wide }

pub data Analysis {
  fits: List<Fit>,              // one for each link
  lengths_to_held: List<Wide>,  // for each mark, its equivalent length to all the held marks
}

// Solves again in wide numbers, and finds the equivalent lengths. Floats won't do, since a short
// link in a long route differs from its equivalent length only in their last digits.
//
// A bridge's marks don't share a node here. That would make its length 0, and leave it out of the
// errors of the heights beyond it.
pub fn analyze(held: [Height?], links: [Link]) -> Analysis {
  placement = Placement.of(held)
  mesh = placement.mesh<Wide>(links)
  (offsets, spans) = (mesh.offsets(), mesh.spans())
  fits = links.map(link => {
    (from, to) = (placement.nodes[link.from], placement.nodes[link.to])
    rise: Wide = from_decimal(placement.rise_above_guesses(link))
    Fit {
      residual: offsets[to].minus(offsets[from]).minus(rise),
      equivalent_length: spans.between(from, to),
    }
  })

  lengths_to_held = placement.nodes.map(node => spans.between(node, datum))
  Analysis { fits, lengths_to_held }
}
