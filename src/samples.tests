// Generated surveys, and slow models of their adjustment that are written from the spec.
import big { Integer }
import decimal
import random
import ./adjustment { Adjustment, adjust }
import ./condition { Condition }
import ./survey { Height, Kilometers, Meters, Section, Survey, Tags }

// The condition is true of a recent section, and can't decide an undated one.
pub type Age = recent | earlier | undated

pub data Row { from: Size, to: Size, difference: Meters, length: Kilometers, age: Age = :recent }
pub data Sample { fixed_heights: List<Height?>, rows: List<Row> }

// Makes a survey of up to 12 marks, which may be sparse or have many repeated sections.
pub fn sample_from(seed: u64) -> Sample {
  var rng = random.new(seed), sample = Sample { fixed_heights: [], rows: [] }
  mark_count = rng.below(13)
  for _ in 0..mark_count {
    height = Meters.units(rng.below(2_000_000) - 500_000)
    sample.fixed_heights.push(if rng.below(5) == 0 { height } else { none })
  }

  for _ in 0..rng.below(3 * mark_count + 1) {
    (from, to) = (rng.below(mark_count), rng.below(mark_count))
    if from == to { continue }
    difference = Meters.units(rng.below(200_000) - 100_000)
    length = Kilometers.units(10_000 + rng.below(5_000_000))
    age: Age = match rng.below(6) {
      0 => :earlier
      1 => :undated
      else => :recent
    }

    sample.rows.push(Row { from, to, difference, length, age })
  }

  sample
}

// Lengths can be anything from a millimeter to 100,000 km, and heights anything within 100,000 m.
// Both are often at a limit.
pub fn extreme_sample_from(seed: u64) -> Sample {
  var rng = random.stream(seed, 1), sample = sample_from(seed)
  for edit fixed_height in sample.fixed_heights {
    if fixed_height is not none { fixed_height = extreme_height(edit rng) }
  }

  for edit row in sample.rows {
    row.difference = extreme_height(edit rng)
    row.length = match rng.below(4) {
      0 => 0.000001
      1 => 100_000
      else => Kilometers.units(1 + rng.below(10.pow(rng.below(12))))
    }
  }

  sample
}

fn extreme_height(edit rng: random.Rng) -> Meters {
  size = if rng.chance(0.25) { 1_000_000_000 } else { rng.below(10.pow(rng.below(10))) }
  Meters.units(if rng.chance(0.5) { size } else { -size })
}

// Makes a survey whose marks are often exactly halfway between two hundredths of a millimeter. Each
// mark hangs from an earlier one, by one section or by two that disagree, or else starts a new
// part.
pub fn halfway_sample_from(seed: u64) -> Sample {
  var rng = random.new(seed), sample = Sample { fixed_heights: [], rows: [] }
  for mark in 0..12 {
    starts_part = mark == 0 or rng.chance(0.1)
    height = Meters.units(rng.below(20_000_000))
    sample.fixed_heights.push(if starts_part and rng.chance(0.7) { height } else { none })
    if starts_part { continue }

    earlier = rng.below(mark)
    (from, to) = if rng.chance(0.5) { (earlier, mark) } else { (mark, earlier) }
    difference = Meters.units(rng.below(200_000) - 100_000)
    length = Kilometers.units(1000 * (1 + rng.below(3000)))
    sample.rows.push(Row { from, to, difference, length })
    if rng.chance(0.3) {
      sample.rows.push(Row {
        from,
        to,
        difference: difference + 0.0001,
        length: length * (2 + rng.below(3)),
      })
    }
  }

  rng.shuffle(edit sample.rows)
  sample
}

// Runs the real adjustment on the sample.
pub fn Sample.adjusted(self) -> Adjustment {
  var survey = Survey.new()
  for mark, fixed_height in @fixed_heights {
    survey.add_mark("m{mark}")
    if fixed_height is some(height) { survey.add_benchmark("m{mark}", height) }
  }

  for index, row in @rows {
    year = match row.age {
      :recent => "2019"
      :earlier => "2018"
      :undated => ""
    }

    tags = Tags { epoch: decimal.Unbounded.read(year) }
    section = Section { difference: row.difference, length: row.length, tags }
    survey.add_section("s{index}", "m{row.from}", "m{row.to}", section)
  }

  adjust(survey, Condition.parse("epoch >= 2019"))
}

pub fn Sample.chosen_rows(self) -> List<Row> { @rows.filter(row => row.age is :recent) }

// Leaves out the chosen row that's at this position among them.
pub fn Sample.without(self, index: Size) -> Sample {
  var rows = @chosen_rows()
  _ = rows.remove(index)
  Sample { ..self, rows }
}

// Labels each mark with the lowest mark that the chosen sections connect it to.
pub fn Sample.labels(self) -> List<Int> {
  var labels = List.filled_by(@fixed_heights.size, mark => mark)
  for _ in 0..labels.size {
    for row in @chosen_rows() {
      lowest = min(labels[row.from], labels[row.to])
      labels[row.from] = lowest
      labels[row.to] = lowest
    }
  }

  labels
}

pub fn Sample.parts_without_benchmark(self) -> List<List<Size>> {
  labels = @labels()
  marks = List<Size>.filled_by(labels.size, mark => mark)
  marks
    .map(label => marks.filter(mark => labels[mark] == label))
    .filter(part => not part.is_empty() and part.all(mark => @fixed_heights[mark] is none))
}

pub fn Sample.is_cut_off(self, mark: Size) -> Bool {
  @parts_without_benchmark().any(group => group.has(mark))
}

// Whether leaving out this chosen row would make one more cut-off group.
pub fn Sample.is_bridge(self, index: Size) -> Bool {
  @without(index).parts_without_benchmark().size == @parts_without_benchmark().size + 1
}

// Whether leaving out some one chosen row would cut this mark off.
pub fn Sample.is_unchecked_mark(self, mark: Size) -> Bool {
  List.filled_by(@chosen_rows().size, index => @without(index)).any(less => less.is_cut_off(mark))
}

// Solves the normal equations by Gauss-Jordan elimination. It holds the benchmarks, and the last
// mark of each cut-off group at 0.
pub fn Sample.model_heights(self) -> List<F64> {
  size = @fixed_heights.size
  var matrix = List.filled(size, List.filled(size + 1, 0.0))
  for row in @chosen_rows() {
    for (mark, sign) in [(row.to, 1.0), (row.from, -1.0)] {
      matrix[mark][row.to] += sign / F64(row.length)
      matrix[mark][row.from] -= sign / F64(row.length)
      matrix[mark][size] += sign * F64(row.difference) / F64(row.length)
    }
  }

  for mark, fixed_height in @fixed_heights {
    if fixed_height is none and not @parts_without_benchmark().any(part => part.last() == mark) {
      continue
    }

    matrix[mark] = List.filled_by(size + 1, column => if column == mark { 1.0 } else { 0.0 })
    matrix[mark][size] = F64(fixed_height else 0)
  }

  for pivot in 0..size {
    for other in 0..size {
      if other == pivot { continue }
      factor = matrix[other][pivot] / matrix[pivot][pivot]
      for column in 0..=size { matrix[other][column] -= factor * matrix[pivot][column] }
    }
  }

  List.filled_by(size, mark => matrix[mark][size] / matrix[mark][mark])
}

// Half of the last reported place, and a nanometer for the floats' own error.
pub const rounding = 0.000005 + 1e-9

fn Sample.is_held(self, mark: Size) -> Bool {
  @fixed_heights[mark] is not none or @parts_without_benchmark().any(group => group.last() == mark)
}

// Returns the normal equations in whole numbers, by multiplying each mark's by the lengths of all
// its sections. The unknowns are in tenths of a millimeter, and the right side is the last column.
fn Sample.whole_equations(self) -> List<List<Integer>> {
  size = @fixed_heights.size
  List.filled_by(size, mark => {
    var equation = List.filled(size + 1, Integer.from_int(0)), scale = Integer.from_int(1)
    if @is_held(mark) {
      equation[mark] = scale
      equation[size] = Integer.from_int((@fixed_heights[mark] else 0).units)
      return equation
    }

    for row in @chosen_rows() {
      if row.from != mark and row.to != mark { continue }
      weight = if row.to == mark { scale } else { scale.neg() }
      equation = equation.map(term => term.mul_int(row.length.units))
      equation[row.to] = equation[row.to].add(weight)
      equation[row.from] = equation[row.from].sub(weight)
      equation[size] = equation[size].add(weight.mul_int(row.difference.units))
      scale = scale.mul_int(row.length.units)
    }

    equation
  })
}

// Each unknown is its numerator over the divisor.
pub type Solution { numerators: List<Integer>, divisor: Integer }

// Solves equations by Bareiss's elimination, in which every division is exact.
fn solution_of(take equations: List<List<Integer>>) -> Solution {
  var matrix = equations, divisor = Integer.from_int(1)
  size = matrix.size
  for pivot in 0..size {
    for other in 0..size {
      if other == pivot { continue }
      matrix[other] = List.filled_by(size + 1, column => {
        kept = matrix[other][column].mul(matrix[pivot][pivot])
        term = kept.sub(matrix[pivot][column].mul(matrix[other][pivot]))
        (term.div_rem_floor(divisor) else panic("every part has a held mark")).quotient
      })
    }

    divisor = matrix[pivot][pivot]
  }

  Solution { numerators: matrix.map(row => row[size]), divisor }
}

fn quotient(numerator: Integer, divisor: Integer) -> F64 {
  numerator.divide_to_float(divisor) else panic("it's finite")
}

pub fn Sample.exact_solution(self) -> Solution { solution_of(@whole_equations()) }

// Only the answers are rounded, to floats.
pub fn Sample.exact_heights(self) -> List<F64> {
  solution = @exact_solution()
  solution.numerators.map(numerator => quotient(numerator, solution.divisor.mul_int(10_000)))
}

// Returns a row's observed difference minus the solution's, in tenths of a millimeter.
pub fn Solution.misclosure(self, row: Row) -> F64 {
  adjusted = @numerators[row.to].sub(@numerators[row.from])
  quotient(@divisor.mul_int(row.difference.units).sub(adjusted), @divisor)
}

// In kilometers. It's the voltage between two marks when a unit current goes in at one and out at
// the other, if each chosen row's resistance is its length and the held marks are all at 0.
pub fn Sample.equivalent_length(self, from: Size, to: Size) -> F64 {
  var equations = @whole_equations()
  for mark, edit equation in equations {
    var current =
      Integer.from_int(if @is_held(mark) { 0 } else { Int(mark == to) - Int(mark == from) })
    for row in @chosen_rows() {
      if row.from == mark or row.to == mark { current = current.mul_int(row.length.units) }
    }

    equation[@fixed_heights.size] = current
  }

  voltages = solution_of(equations)
  quotient(
    voltages.numerators[to].sub(voltages.numerators[from]),
    voltages.divisor.mul_int(1_000_000),
  )
}

// Whether `shown` is the nearest whole number to `exact`. Either will do at a half, to within what
// a float can tell.
pub fn is_nearest(shown: F64, exact: F64) -> Bool {
  (shown - exact).abs() <= 0.5 + 1e-14 * exact.abs()
}
