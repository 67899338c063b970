// Compares the adjustment of generated surveys with slow models that are written from the spec.
import big { Integer }
import decimal
import random
import ./survey { Height, Kilometers, Meters, Section, Tags }

// The condition in these tests is true of a recent section, and can't decide an undated one.
type Age = recent | earlier | undated

data Row { from: Size, to: Size, difference: Meters, length: Kilometers, age: Age = :recent }
data Sample { fixed_heights: List<Height?>, rows: List<Row> }

// Makes a survey of up to 12 marks, which may be sparse or have many repeated sections.
fn sample_from(seed: u64) -> Sample {
  var rng = random.new(seed), sample = Sample { fixed_heights: [], rows: [] }
  mark_count = rng.below(13)
  for _ in 0..mark_count {
    height = Meters.units(rng.below(2_000_000) - 500_000)
    sample.fixed_heights.push(if rng.below(5) == 0 { height } else { none })
  }

  for _ in 0..rng.below(3 * mark_count + 1) {
    (from, to) = (rng.below(mark_count), rng.below(mark_count))
    if from == to { continue }
    difference = Meters.units(rng.below(200_000) - 100_000)
    length = Kilometers.units(10_000 + rng.below(5_000_000))
    age: Age = match rng.below(6) {
      0 => :earlier
      1 => :undated
      else => :recent
    }

    sample.rows.push(Row { from, to, difference, length, age })
  }

  sample
}

fn Sample.adjusted(self) -> Adjustment {
  var survey = Survey.new()
  for mark, fixed_height in @fixed_heights {
    survey.add_mark("m{mark}")
    if fixed_height is some(height) { survey.add_benchmark("m{mark}", height) }
  }

  for index, row in @rows {
    year = match row.age {
      :recent => "2019"
      :earlier => "2018"
      :undated => ""
    }

    tags = Tags { epoch: decimal.Unbounded.read(year) }
    section = Section { difference: row.difference, length: row.length, tags }
    survey.add_section("s{index}", "m{row.from}", "m{row.to}", section)
  }

  adjust(survey, Condition.parse("epoch >= 2019"))
}

fn Sample.chosen_rows(self) -> List<Row> { @rows.filter(row => row.age is :recent) }

// Labels each mark with the lowest mark that the chosen sections connect it to.
fn Sample.labels(self) -> List<Int> {
  var labels = List.filled_by(@fixed_heights.size, mark => mark)
  for _ in 0..labels.size {
    for row in @chosen_rows() {
      lowest = min(labels[row.from], labels[row.to])
      labels[row.from] = lowest
      labels[row.to] = lowest
    }
  }

  labels
}

fn Sample.parts_without_benchmark(self) -> List<List<Size>> {
  labels = @labels()
  marks = List<Size>.filled_by(labels.size, mark => mark)
  marks
    .map(label => marks.filter(mark => labels[mark] == label))
    .filter(part => not part.is_empty() and part.all(mark => @fixed_heights[mark] is none))
}

test "a section is used exactly when the condition is true for it" {
  sample = sample_from(u64(each(0..200)))
  adjustment = sample.adjusted()
  for section, row in sample.rows {
    uses = adjustment.network.links.count(link => link.section == section)
    expect uses == Int(row.age is :recent)
    expect (adjustment.verdicts[section] is :undecided) == (row.age is :undated)
  }
}

test "the cut-off groups are the connected parts that have no benchmark" {
  sample = sample_from(u64(each(0..500)))
  expect sample.adjusted().cut_off_groups.values() == sample.parts_without_benchmark()
}

// Solves the normal equations by Gauss-Jordan elimination. It holds the benchmarks, and the last
// mark of each cut-off group at 0.
fn Sample.model_heights(self) -> List<F64> {
  size = @fixed_heights.size
  var matrix = List.filled(size, List.filled(size + 1, 0.0))
  for row in @chosen_rows() {
    for (mark, sign) in [(row.to, 1.0), (row.from, -1.0)] {
      matrix[mark][row.to] += sign / F64(row.length)
      matrix[mark][row.from] -= sign / F64(row.length)
      matrix[mark][size] += sign * F64(row.difference) / F64(row.length)
    }
  }

  for mark, fixed_height in @fixed_heights {
    if fixed_height is none and not @parts_without_benchmark().any(part => part.last() == mark) {
      continue
    }

    matrix[mark] = List.filled_by(size + 1, column => if column == mark { 1.0 } else { 0.0 })
    matrix[mark][size] = F64(fixed_height else 0)
  }

  for pivot in 0..size {
    for other in 0..size {
      if other == pivot { continue }
      factor = matrix[other][pivot] / matrix[pivot][pivot]
      for column in 0..=size { matrix[other][column] -= factor * matrix[pivot][column] }
    }
  }

  List.filled_by(size, mark => matrix[mark][size] / matrix[mark][mark])
}

// Half of the last reported place, and a nanometer for the floats' own error.
const rounding = 0.000005 + 1e-9

fn Sample.expect_solution(self, model: [F64]) {
  adjustment = @adjusted()
  for mark, adjusted in adjustment.heights {
    if adjusted is some(height) { expect (F64(height) - model[mark]).abs() <= rounding }
  }

  expect adjustment.residuals.size == @chosen_rows().size
  for index, row in @chosen_rows() {
    residual = model[row.to] - model[row.from] - F64(row.difference)
    expect (F64(adjustment.residuals[index]) - residual).abs() <= 2 * rounding
  }
}

test "the heights and residuals are those of the normal equations" {
  sample = sample_from(u64(each(0..500)))
  sample.expect_solution(sample.model_heights())
}

// Lengths can be anything from a millimeter to 100,000 km, and heights anything within 100,000 m.
// Both are often at a limit.
fn extreme_sample_from(seed: u64) -> Sample {
  var rng = random.stream(seed, 1), sample = sample_from(seed)
  for edit fixed_height in sample.fixed_heights {
    if fixed_height is not none { fixed_height = extreme_height(edit rng) }
  }

  for edit row in sample.rows {
    row.difference = extreme_height(edit rng)
    row.length = match rng.below(4) {
      0 => 0.000001
      1 => 100_000
      else => Kilometers.units(1 + rng.below(10.pow(rng.below(12))))
    }
  }

  sample
}

fn extreme_height(edit rng: random.Rng) -> Meters {
  size = if rng.chance(0.25) { 1_000_000_000 } else { rng.below(10.pow(rng.below(10))) }
  Meters.units(if rng.chance(0.5) { size } else { -size })
}

// Returns the normal equations in whole numbers, by multiplying each mark's by the lengths of all
// its sections. The unknowns are in tenths of a millimeter, and the right side is the last column.
fn Sample.whole_equations(self) -> List<List<Integer>> {
  size = @fixed_heights.size
  groups = @parts_without_benchmark()
  List.filled_by(size, mark => {
    var equation = List.filled(size + 1, Integer.from_int(0)), scale = Integer.from_int(1)
    if @fixed_heights[mark] is not none or groups.any(group => group.last() == mark) {
      equation[mark] = scale
      equation[size] = Integer.from_int((@fixed_heights[mark] else 0).units)
      return equation
    }

    for row in @chosen_rows() {
      if row.from != mark and row.to != mark { continue }
      weight = if row.to == mark { scale } else { scale.neg() }
      equation = equation.map(term => term.mul_int(row.length.units))
      equation[row.to] = equation[row.to].add(weight)
      equation[row.from] = equation[row.from].sub(weight)
      equation[size] = equation[size].add(weight.mul_int(row.difference.units))
      scale = scale.mul_int(row.length.units)
    }

    equation
  })
}

// Solves them by Bareiss's elimination, in which every division is exact. Only the answers are
// rounded, to floats.
fn Sample.exact_heights(self) -> List<F64> {
  var matrix = @whole_equations(), divisor = Integer.from_int(1)
  size = matrix.size
  for pivot in 0..size {
    for other in 0..size {
      if other == pivot { continue }
      matrix[other] = List.filled_by(size + 1, column => {
        kept = matrix[other][column].mul(matrix[pivot][pivot])
        term = kept.sub(matrix[pivot][column].mul(matrix[other][pivot]))
        (term.div_rem_floor(divisor) else panic("every part has a held mark")).quotient
      })
    }

    divisor = matrix[pivot][pivot]
  }

  matrix.map(row => row[size].divide_to_float(divisor.mul_int(10_000)) else panic("it's finite"))
}

test "the heights and residuals are the exact solution's, at any length or height" (seed: u64) {
  sample = extreme_sample_from(seed)
  sample.expect_solution(sample.exact_heights())
}

test "a mark has a height or is in one cut-off group, and never both" (seed: u64) {
  sample = sample_from(seed)
  adjustment = sample.adjusted()
  expect adjustment.heights.size == sample.fixed_heights.size
  for mark, height in adjustment.heights {
    groups = adjustment.cut_off_groups.values().count(group => group.has(mark))
    expect groups + Int(height is not none) == 1
  }
}

test "a section that isn't used has no effect" (seed: u64) {
  sample = sample_from(seed)
  whole = sample.adjusted()
  chosen = Sample { ..sample, rows: sample.chosen_rows() }.adjusted()
  expect whole.heights == chosen.heights and whole.residuals == chosen.residuals
}

test "a loop returns to its start, and its misclosure is the sum of its signed differences" {
  sample = sample_from(u64(each(0..500)))
  adjustment = sample.adjusted()
  rows = sample.chosen_rows()
  for circuit in adjustment.loops {
    start = circuit.steps[0].from(adjustment.network)
    var mark = start, total: Meters = 0, correction: FineMeters = 0
    for step in circuit.steps {
      row = rows[step.link]
      sign = if step.is_forward { 1 } else { -1 }
      expect mark == if step.is_forward { row.from } else { row.to }
      expect circuit.steps.count(other => other.link == step.link) == 1
      mark = if step.is_forward { row.to } else { row.from }
      total += row.difference * sign
      correction += adjustment.residuals[step.link] * sign
    }

    expect mark == start and total == Meters.units(circuit.misclosure)

    // The residuals close the loop exactly.
    expect correction.units == -10 * circuit.misclosure
  }
}

test "the loops are independent, and there are as many as the network has" {
  sample = sample_from(u64(each(0..500)))
  loops = sample.adjusted().loops
  part_count = Set.of(sample.labels()).size
  expect loops.size == sample.chosen_rows().size - sample.fixed_heights.size + part_count

  var seen = Set<Size>()
  for circuit in loops {
    expect circuit.steps.any(step => not seen.has(step.link))
    seen.extend(circuit.steps.map(step => step.link))
  }
}

test "a grid's loops are its squares, in whatever order its sections are listed" (seed: u64) {
  var rows = List<Row>(), rng = random.new(seed)
  for mark in 0..36 {
    if mark % 6 < 5 {
      rows.push(Row { from: mark, to: mark + 1, difference: 1, length: 1 })
    }

    if mark < 30 {
      rows.push(Row { from: mark, to: mark + 6, difference: 1, length: 1 })
    }
  }

  rng.shuffle(edit rows)
  var fixed_heights = List<Height?>.filled(36, none)
  fixed_heights[rng.below(36)] = 0
  loops = Sample { fixed_heights, rows }.adjusted().loops
  expect loops.size == 25 and loops.all(square => square.steps.size == 4 and square.misclosure == 0)
}

// With no loop, nothing is adjusted, so each height is the exact sum of the differences before it.
test "a line that climbs far beyond any real height doesn't drift" {
  var rng = random.new(each(0..3)), fixed_heights = List<Height?>.filled(10_001, none)
  fixed_heights[0] = 0
  rows = List.filled_by(10_000, mark => {
    length = Kilometers.units(10.pow(rng.below(12)))
    Row { from: mark, to: mark + 1, difference: 99_999.9999, length }
  })

  adjustment = Sample { fixed_heights, rows }.adjusted()
  for mark, height in adjustment.heights { expect height == FineMeters.units(mark * 9_999_999_990) }
  expect adjustment.residuals.all(residual => residual == 0)
}
