import random
import ./samples { Row, Sample, extreme_sample_from, is_nearest, sample_from }
import ./survey { Height, Kilometers, Meters }

test "an allowance is the tolerance times the root of the length, and at least a tenth" {
  expect allowance(4, 4e6) == 80
  expect allowance(4, 3.5e6) == 75   // from 74.8
  expect allowance(4, 1.99e6) == 56  // from 56.4
  expect allowance(4, 100) == 1      // from 0.4
  expect allowance(0.01, 1) == 1
  expect allowance(1000, 1e11) == 3_162_278
}

test "a misclosure is over only if its size exceeds the allowance" {
  sign = each(1, -1)
  expect not Check { misclosure: 80 * sign, allowance: 80 }.is_over()
  expect Check { misclosure: 81 * sign, allowance: 80 }.is_over()
}

test "a height is unchecked exactly when leaving out some one section would cut its mark off" {
  sample = sample_from(u64(each(0..300)))
  for mark, is_unchecked in assess(sample.adjusted(), 4).is_unchecked {
    expect is_unchecked == (not sample.is_cut_off(mark) and sample.is_unchecked_mark(mark))
  }
}

test "a section's figures are those of an exact adjustment without it" (
  seed: u64,
  is_extreme: Bool,
  tolerance: Tolerance,
) {
  sample = if is_extreme { extreme_sample_from(seed) } else { sample_from(seed) }
  checks = assess(sample.adjusted(), tolerance).sections
  for index, row in sample.chosen_rows() {
    expect (checks[index] is none) == sample.is_bridge(index)
    check = checks[index] else continue
    others = sample.without(index)
    expect is_nearest(F64(check.misclosure), others.exact_solution().misclosure(row))
    length = F64(row.length) + others.equivalent_length(row.from, row.to)
    expect is_nearest(F64(check.allowance), max(10 * F64(tolerance) * length.sqrt(), 1))
  }
}

// Returns a route from mark 0 with these lengths, which ends there or at a second benchmark.
fn lone_route(lengths: [Kilometers], is_loop: Bool, seed: u64) -> Sample {
  var rng = random.new(seed)
  var fixed_heights = List<Height?>.filled(lengths.size + Int(not is_loop), none)
  fixed_heights[0] = 8000
  if not is_loop { fixed_heights[lengths.size] = 8000 }
  rows = List.filled_by(lengths.size, mark => {
    difference = Meters.units(rng.below(2_000_000) - 1_000_000)
    Row { from: mark, to: (mark + 1) % fixed_heights.size, difference, length: lengths[mark] }
  })

  Sample { fixed_heights, rows }
}

test "a section of 1 m gets the whole misclosure of a route of 200,000 km" {
  lengths = List<Kilometers>.filled_by(2_004, index => if index % 501 == 9 { 0.001 } else { 100 })
  sample = lone_route(lengths, each(true, false), 1)
  misclosure = sample.rows.sum(row => row.difference.units)
  for check in assess(sample.adjusted(), 1000).sections {
    expect check == Check { misclosure, allowance: 4_472_136 }
  }
}

test "a lone loop and its sections round an exact half the same way" (seed: u64) {
  var rng = random.new(seed)
  var lengths = List.filled_by(1 + rng.below(7), _ => Kilometers.units(1000 * (1 + rng.below(300))))
  lengths.push(2.25 - lengths.sum())
  quality = assess(lone_route(lengths, true, seed).adjusted(), 2.5)  // This allows 37.5 tenths.
  circuit = quality.loops[0]
  for section in quality.sections {
    expect section is some(check)
      and check.allowance == circuit.allowance
      and check.misclosure.abs() == circuit.misclosure.abs()
  }
}

fn listed_links(figures: [(Int, Allowance)]) -> List<Size> {
  sections: List<Check?> =
    figures.map(((misclosure, allowance)) => some(Check { misclosure, allowance }))
  worst_first(sections).map(excess => excess.link)
}

test "the worst is the most times over its allowance, and ties go in file order" {
  expect listed_links([(900, 800), (-30, 10), (80, 80), (9, 3), (-7, 2), (60, 20)])
    == [4, 1, 3, 5, 0]
}

test "ratios that a float can't tell apart are still in order" {
  expect listed_links([(1_000_000_002, 1_000_000_001), (1_000_000_001, 1_000_000_000)]) == [1, 0]
}

// Whether two errors, in millimeters, agree to 14 digits or to far less than the 0.01 that's shown.
fn agrees(found: F64?, exact: F64?) -> Bool {
  error = exact else return found is none
  found is some(near) and (near - error).abs() <= 1e-9 + 1e-14 * error
}

test "the errors are those of the exact solution" (seed: u64, is_extreme: Bool) {
  sample = if is_extreme { extreme_sample_from(seed) } else { sample_from(seed) }
  quality = assess(sample.adjusted(), 4)
  rows = sample.chosen_rows().filter(row => not sample.is_cut_off(row.to))
  marks = List<Size>.filled_by(sample.fixed_heights.size, mark => mark)
  free = marks.filter(mark => sample.fixed_heights[mark] is none and not sample.is_cut_off(mark))
  expect quality.redundancy == rows.size - free.size

  solution = sample.exact_solution()
  squares = rows.sum(row => (solution.misclosure(row) / 10).powi(2) / F64(row.length))
  km_error: F64? = if rows.size > free.size {
    (squares / F64(rows.size - free.size)).sqrt()
  } else {
    none
  }

  expect agrees(quality.km_error, km_error)
  for mark in free {
    benchmark = sample.fixed_heights.find_where(height => height is not none)
      else panic("the mark has a height")
    length = sample.equivalent_length(benchmark, mark)
    expect agrees(quality.height_errors[mark], km_error.map(error => error * length.sqrt()))
  }

  for mark, fixed_height in sample.fixed_heights {
    if fixed_height is not none { expect quality.height_errors[mark] == 0 }
  }
}
