// Judges an adjustment against a tolerance. It only reads the adjustment, so it changes no result.
part proofs/quality

import ./adjustment { Adjustment }
import ./least_squares { Fit, analyze }
import ./network { Hops, Link, Network }
import ./parts { Parts, roots_tell_paths }
import ./real { Real, Wide, from_decimal, whole }
import ./survey { Height }

// In millimeters per root kilometer.
pub type Tolerance = Decimal(2) where 0 < it <= 1000

pub type Allowance = Int where it >= 1

// Both figures are as the report shows them, in whole tenths of a millimeter.
pub data Check { misclosure: Int, allowance: Allowance }

pub fn Check.is_over(self) -> Bool {
  claim result == not (-@allowance <= @misclosure <= @allowance)

  @misclosure.abs() > @allowance
}

// A section that's over, by its link's position.
pub data Excess { link: Size, check: Check }

pub data Quality {
  tolerance: Tolerance,
  loops: List<Check>,      // one for each loop
  sections: List<Check?>,  // one for each link, which is none if it's a bridge
  worst_first: List<Excess>,
  // For each mark, whether it has a height that rests on some one section.
  is_unchecked: List<Bool>,
  redundancy: Int,
  km_error: F64?,  // in millimeters, or none if the redundancy is 0
  // For each mark, in millimeters. It's none if the mark is cut off, or its error is unknown.
  height_errors: List<F64?>,
}

pub fn assess(adjustment: Adjustment, tolerance: Tolerance) -> Quality {
  // A height is unchecked exactly when leaving out some one section would cut its mark off.
  spec used = adjustment.network
  claim result.is_unchecked.size == used.mark_count()
  claim every mark, is_unchecked in result.is_unchecked {
    is_unchecked
      == (used.reaches_benchmark(mark) and used.rests_on_one_link(used.fixed_heights, mark))
  }

  // A section has no check exactly when it's a bridge, so that leaving it out would cut a mark off
  // from the benchmarks, or from the mark that's held in its cut-off group.
  claim result.sections.size == used.links.size
  claim every link, section in result.sections {
    (section is none) == used.is_bridge(adjustment.held, link)
  }

  // A loop is judged by the misclosure that the adjustment gave it.
  claim result.loops.size == adjustment.loops.size
  claim every index, circuit in adjustment.loops {
    result.loops[index].misclosure == circuit.misclosure
  }

  // Each section that's over is listed once, and no other is.
  claim lists_those_over(result.worst_first, result.sections)
  claim is_worst_first(result.worst_first)

  network = adjustment.network
  parts = adjustment.parts
  bridges = adjustment.bridges
  proof roots_tell_paths(parts, network)
  proof heights_rest_on_benchmarks(network, parts, adjustment.held)
  is_unchecked = List.filled_by(network.mark_count(), mark => {
    network.is_benchmark(parts.roots[mark]) and bridges.is_beyond[mark]
  })

  analysis = analyze(adjustment.held, network.links)
  sections = List<Check?>.filled_by(network.links.size, index => {
    if bridges.is_bridge[index] { return none }
    section_check(network.links[index], analysis.fits[index], tolerance)
  })

  loops = adjustment.loops.map(circuit => {
    millimeters = F64(circuit.length(network).units)
    Check { misclosure: circuit.misclosure, allowance: allowance(tolerance, millimeters) }
  })

  redundancy = redundancy_of(adjustment)
  km_error = error_of_1_km(adjustment, analysis.fits, redundancy)
  height_errors = List<F64?>.filled_by(network.mark_count(), mark => {
    if network.is_benchmark(mark) { return 0 }
    if adjustment.heights[mark] is none { return none }
    (try km_error) * analysis.lengths_to_held[mark].rounded.sqrt()
  })

  Quality {
    tolerance,
    loops,
    sections,
    worst_first: worst_first(sections),
    is_unchecked,
    redundancy,
    km_error,
    height_errors,
  }
}

// Returns how many more sections there are than the heights need. Cut-off groups don't count.
fn redundancy_of(adjustment: Adjustment) -> Int {
  sections = adjustment.network.links.count(link => adjustment.heights[link.from] is not none)
  heights = adjustment.heights.count(height => height is not none)
  benchmarks = adjustment.network.fixed_heights.count(height => height is not none)
  sections - (heights - benchmarks)
}

fn error_of_1_km(adjustment: Adjustment, fits: [Fit], redundancy: Int) -> F64? {
  if redundancy == 0 { return none }
  var total = whole<Wide>(0)
  for index, link in adjustment.network.links {
    if adjustment.heights[link.from] is none { continue }
    millimeters = fits[index].residual.times(whole(1000))
    total = total.plus(millimeters.times(millimeters).over(from_decimal(link.length)))
  }

  (total.rounded / F64(redundancy)).sqrt()
}

// Compares a link that isn't a bridge with the adjustment of all the others. Those act as one more
// link beside it, and the two make a loop. The link's residual takes its share of that loop's
// misclosure, which is its share of the loop's length.
fn section_check(link: Link, fit: Fit, tolerance: Tolerance) -> Check {
  length: Wide = from_decimal(link.length)
  share = length.minus(fit.equivalent_length).over(length)

  // These are scaled before they're floats, so that an exact half is still one, and every section
  // of a line rounds it the same way.
  tenths = fit.residual.over(share).times(whole(-10_000))
  millimeters = length.over(share).times(whole(1_000_000))
  Check {
    misclosure: nearest(tenths.rounded),
    allowance: allowance(tolerance, millimeters.rounded),
  }
}

// Returns the sections that are over. The sort is stable, so ties stay in the file's order.
fn worst_first(sections: [Check?]) -> List<Excess> {
  claim lists_those_over(result, sections)
  claim is_worst_first(result)

  var listed = List<Excess>()
  for link, section in sections {
    if section is some(check) and check.is_over() { listed.push(Excess { link, check }) }
  }

  proof ratios_are_ordered(listed)
  listed.sort_with((a, b) => a.check.is_worse_than(b.check))
  listed
}

// Compares the misclosures' sizes over their allowances, without rounding.
fn Check.is_worse_than(self, other: Check) -> Bool {
  claim result == has_larger_ratio(self, other)

  i128(@misclosure.abs()) * other.allowance > i128(other.misclosure.abs()) * @allowance
}

// Returns the allowance for a route of this length. It's in millimeters so that a float holds a
// loop's length exactly.
fn allowance(tolerance: Tolerance, millimeters: F64) -> Allowance {
  max(nearest(F64(tolerance.units) * millimeters.sqrt() / 10_000), 1)
}

fn nearest(tenths: F64) -> Int {
  tenths.round().to_int() else panic("no figure is more than the sum of the sections' own")
}
