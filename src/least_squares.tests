import ./survey { Length }

fn link(from: Size, to: Size, difference: Height, length: Length) -> Link {
  Link { section: 0, from, to, difference, length }
}

// Returns the heights before they're rounded, with two more places than `solve` gives.
fn solved(held: [Height?], links: [Link]) -> List<Text> {
  guesses: List<Meters> = held.map(height => height else 0)
  offsets = offsets_from(guesses, held, links)
  heights = List.filled_by(held.size, mark => (F64(guesses[mark]) + offsets[mark]).to_fixed(7))
  expect solve(held, links).map(height => "{height}00") == heights
  heights
}

test "a loop's misclosure is shared out in proportion to length" {
  links = [link(0, 1, 1, 1), link(1, 2, 2, 2), link(2, 0, -2.994, 3)]
  expect solved([100, none, none], links) == ["100.0000000", "100.9990000", "102.9970000"]
}

test "a line is fitted between two benchmarks, which don't move" {
  links = [link(0, 1, 1, 1), link(2, 1, -1, 3), link(0, 2, 5, 1)]
  expect solved([10, none, 12.004], links) == ["10.0000000", "11.0010000", "12.0040000"]
}

test "the shortest sections don't drown out the longest" {
  links = [
    link(0, 1, 8000, 100_000),
    link(1, 2, 1, 0.000001),
    link(2, 3, 1, 0.000001),
    link(3, 1, -2.0003, 0.000001),
    link(3, 0, -8002.0004, 100_000),
  ]
  expect solved([0, none, none, none], links)
    == ["0.0000000", "8000.0001000", "8001.0002000", "8002.0003000"]
}
