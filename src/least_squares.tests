import ./survey { Length }

fn link(from: Size, to: Size, difference: Height, length: Length) -> Link {
  Link { section: 0, from, to, difference, length }
}

// Returns the heights before they're rounded, with two more places than `solve` gives.
fn solved(held: [Height?], links: [Link]) -> List<Text> {
  placement = Placement.of(held)
  offsets = placement.mesh<F64>(links).offsets()
  heights = List.filled_by(held.size, mark => {
    (F64(placement.guesses[mark]) + offsets[placement.nodes[mark]]).to_fixed(7)
  })

  expect solve(held, links, []).map(height => "{height}00") == heights
  heights
}

test "a loop's misclosure is shared out in proportion to length" {
  links = [link(0, 1, 1, 1), link(1, 2, 2, 2), link(2, 0, -2.994, 3)]
  expect solved([100, none, none], links) == ["100.0000000", "100.9990000", "102.9970000"]
}

test "a line is fitted between two benchmarks, which don't move" {
  links = [link(0, 1, 1, 1), link(2, 1, -1, 3), link(0, 2, 5, 1)]
  expect solved([10, none, 12.004], links) == ["10.0000000", "11.0010000", "12.0040000"]
}

test "the shortest sections don't drown out the longest" {
  links = [
    link(0, 1, 8000, 100_000),
    link(1, 2, 1, 0.000001),
    link(2, 3, 1, 0.000001),
    link(3, 1, -2.0003, 0.000001),
    link(3, 0, -8002.0004, 100_000),
  ]
  expect solved([0, none, none, none], links)
    == ["0.0000000", "8000.0001000", "8001.0002000", "8002.0003000"]
}

// Returns the equivalent length between each link's marks, and from each mark to the held ones.
fn equivalent_lengths(held: [Height?], links: [Link]) -> (List<F64>, List<F64>) {
  analysis = analyze(held, links)
  (
    analysis.fits.map(fit => fit.equivalent_length.rounded),
    analysis.lengths_to_held.map(length => length.rounded),
  )
}

test "lengths add along a line, and combine side by side as resistances do" {
  links = [link(0, 1, 0, 3), link(1, 0, 0, 6), link(1, 2, 0, 5)]
  expect equivalent_lengths([0, none, none], links) == ([2, 2, 5], [0, 2, 7])
}

test "all the held marks are one point" {
  links = [link(0, 1, 0, 1), link(1, 2, 0, 3), link(0, 2, 0, 5)]
  expect equivalent_lengths([0, none, 9], links) == ([0.75, 0.75, 0], [0, 0.75, 0])
}

test "four marks that are all joined are half a section apart, however far from a held one" {
  var links: List<Link> = [link(0, 1, 0, 100_000)]
  for from in 1..5 {
    for to in 1..from { links.push(link(from, to, 0, 0.000002)) }
  }

  (between, to_held) = equivalent_lengths([0, none, none, none, none], links)
  expect between[1..].all(length => length == 0.000001)
  expect to_held == [0, 100_000, 100_000.000001, 100_000.000001, 100_000.000001]
}

test "an analysis doesn't round the residuals" {
  fits = analyze([0, none], [link(0, 1, 1, 1), link(1, 0, -0.9999, 2)]).fits
  expect fits.map(fit => fit.residual.rounded) == [-1.0 / 30_000, -2.0 / 30_000]
}
