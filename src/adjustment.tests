// Compares the adjustment of generated surveys with the slow models in samples.tests.
import random
import ./samples { Row, Sample, extreme_sample_from, halfway_sample_from, rounding, sample_from }
import ./survey { Height, Kilometers, Meters }

test "a section is used exactly when the condition is true for it" {
  sample = sample_from(u64(each(0..200)))
  adjustment = sample.adjusted()
  for section, row in sample.rows {
    uses = adjustment.network.links.count(link => link.section == section)
    expect uses == Int(row.age is :recent)
    expect (adjustment.verdicts[section] is :undecided) == (row.age is :undated)
  }
}

test "the cut-off groups are the connected parts that have no benchmark" {
  sample = sample_from(u64(each(0..500)))
  expect sample.adjusted().cut_off_groups.values() == sample.parts_without_benchmark()
}

fn Sample.expect_solution(self, model: [F64]) {
  adjustment = @adjusted()
  for mark, adjusted in adjustment.heights {
    if adjusted is some(height) { expect (F64(height) - model[mark]).abs() <= rounding }
  }

  expect adjustment.residuals.size == @chosen_rows().size
  for index, row in @chosen_rows() {
    residual = model[row.to] - model[row.from] - F64(row.difference)
    expect (F64(adjustment.residuals[index]) - residual).abs() <= 2 * rounding
  }
}

test "the heights and residuals are those of the normal equations" {
  sample = sample_from(u64(each(0..500)))
  sample.expect_solution(sample.model_heights())
}

test "the heights and residuals are the exact solution's, at any length or height" (seed: u64) {
  sample = extreme_sample_from(seed)
  sample.expect_solution(sample.exact_heights())
}

test "a section that nothing checks isn't corrected, and each height is still the nearest" {
  sample = halfway_sample_from(u64(each(0..200)))
  for index, residual in sample.adjusted().residuals {
    if sample.is_bridge(index) { expect residual == 0 }
  }

  sample.expect_solution(sample.exact_heights())
}

test "a mark has a height or is in one cut-off group, and never both" (seed: u64) {
  sample = sample_from(seed)
  adjustment = sample.adjusted()
  expect adjustment.heights.size == sample.fixed_heights.size
  for mark, height in adjustment.heights {
    groups = adjustment.cut_off_groups.values().count(group => group.has(mark))
    expect groups + Int(height is not none) == 1
  }
}

test "a section that isn't used has no effect" (seed: u64) {
  sample = sample_from(seed)
  whole = sample.adjusted()
  chosen = Sample { ..sample, rows: sample.chosen_rows() }.adjusted()
  expect whole.heights == chosen.heights and whole.residuals == chosen.residuals
}

test "a loop returns to its start, and its misclosure is the sum of its signed differences" {
  sample = sample_from(u64(each(0..500)))
  adjustment = sample.adjusted()
  rows = sample.chosen_rows()
  for circuit in adjustment.loops {
    start = circuit.steps[0].from(adjustment.network)
    var mark = start, total: Meters = 0, correction: FineMeters = 0
    for step in circuit.steps {
      row = rows[step.link]
      sign = if step.is_forward { 1 } else { -1 }
      expect mark == if step.is_forward { row.from } else { row.to }
      expect circuit.steps.count(other => other.link == step.link) == 1
      mark = if step.is_forward { row.to } else { row.from }
      total += row.difference * sign
      correction += adjustment.residuals[step.link] * sign
    }

    expect mark == start and total == Meters.units(circuit.misclosure)

    // The residuals close the loop exactly.
    expect correction.units == -10 * circuit.misclosure
  }
}

test "the loops are independent, and there are as many as the network has" {
  sample = sample_from(u64(each(0..500)))
  loops = sample.adjusted().loops
  part_count = Set.of(sample.labels()).size
  expect loops.size == sample.chosen_rows().size - sample.fixed_heights.size + part_count

  var seen = Set<Size>()
  for circuit in loops {
    expect circuit.steps.any(step => not seen.has(step.link))
    seen.extend(circuit.steps.map(step => step.link))
  }
}

// Joins up to eight junctions by lines of up to four sections, so that routes often tie.
fn lines_from(seed: u64) -> Sample {
  var rng = random.new(seed), rows = List<Row>()
  junction_count = 1 + rng.below(8)
  var mark_count = junction_count
  for _ in 0..rng.below(20) {
    var path: List<Size> = [rng.below(junction_count)]
    for _ in 0..rng.below(4) {
      path.push(mark_count)
      mark_count += 1
    }

    path.push(rng.below(junction_count))
    for at in 1..path.size {
      if path[at - 1] == path[at] { continue }
      rows.push(Row { from: path[at - 1], to: path[at], difference: 0, length: 1 })
    }
  }

  rng.shuffle(edit rows)
  var fixed_heights = List<Height?>.filled(mark_count, none)
  if rng.chance(0.8) { fixed_heights[rng.below(mark_count)] = 0 }
  Sample { fixed_heights, rows }
}

// Returns the route that a plain breadth-first search finds along these links. That's one of the
// fewest links, and of those, the one that takes the earliest link where they part.
fn plain_route(network: Network, links: [Size], start: Size, goal: Size) -> List<Size> {
  var routes = Map<Size, List<Size>>(), next = 0
  routes[start] = []
  while not routes.has(goal) {
    mark = routes.keys()[next]
    next += 1
    for link in network.links_at[mark] {
      neighbor = network.links[link].other_end(mark)
      if links.has(link) and not routes.has(neighbor) { routes[neighbor] = routes[mark] + [link] }
    }
  }

  routes[goal]
}

test "each loop goes back by the fewest sections among those that came before it" {
  seed = u64(each(0..300))
  adjustment = (if seed % 3 == 0 { sample_from(seed) } else { lines_from(seed) }).adjusted()
  network = adjustment.network
  var marks = List<Size>(), links = List<Size>(), expected = List<List<Size>>()
  for mark in adjustment.parts.order {
    joining = network.links_at[mark].filter(link => marks.has(network.links[link].other_end(mark)))
    for index, link in joining {
      if index > 0 {
        route = plain_route(network, links, mark, network.links[link].other_end(mark))
        expected.push([link] + route.reversed())
      }

      links.push(link)
    }

    marks.push(mark)
  }

  expect adjustment.loops.map(circuit => circuit.steps.map(step => step.link)) == expected
}

test "a grid's loops are its squares, in whatever order its sections are listed" (seed: u64) {
  var rows = List<Row>(), rng = random.new(seed)
  for mark in 0..36 {
    if mark % 6 < 5 {
      rows.push(Row { from: mark, to: mark + 1, difference: 1, length: 1 })
    }

    if mark < 30 {
      rows.push(Row { from: mark, to: mark + 6, difference: 1, length: 1 })
    }
  }

  rng.shuffle(edit rows)
  var fixed_heights = List<Height?>.filled(36, none)
  fixed_heights[rng.below(36)] = 0
  loops = Sample { fixed_heights, rows }.adjusted().loops
  expect loops.size == 25 and loops.all(square => square.steps.size == 4 and square.misclosure == 0)
}

// With no loop, nothing is adjusted, so each height is the exact sum of the differences before it.
test "a line that climbs far beyond any real height doesn't drift" {
  var rng = random.new(each(0..3)), fixed_heights = List<Height?>.filled(10_001, none)
  fixed_heights[0] = 0
  rows = List.filled_by(10_000, mark => {
    length = Kilometers.units(10.pow(rng.below(12)))
    Row { from: mark, to: mark + 1, difference: 99_999.9999, length }
  })

  adjustment = Sample { fixed_heights, rows }.adjusted()
  for mark, height in adjustment.heights { expect height == FineMeters.units(mark * 9_999_999_990) }
  expect adjustment.residuals.all(residual => residual == 0)
}
