// Judges an adjustment against a tolerance. It only reads the adjustment, so it changes no result.
import ./adjustment { Adjustment }
import ./bridges { Bridges }
import ./parts { Parts }

// In millimeters per root kilometer.
pub type Tolerance = Decimal(2) where 0 < it <= 1000

pub type Allowance = Int where it >= 1

// Both figures are as the report shows them, in whole tenths of a millimeter.
pub data Check { misclosure: Int, allowance: Allowance }

pub fn Check.is_over(self) -> Bool { @misclosure.abs() > @allowance }

pub data Quality {
  tolerance: Tolerance,
  loops: List<Check>,  // one for each loop
  // for each mark, whether it has a height that rests on some one section
  is_unchecked: List<Bool>,
}

pub fn assess(adjustment: Adjustment, tolerance: Tolerance) -> Quality {
  network = adjustment.network
  parts = Parts.of(network)
  held = parts.held_heights(network)
  bridges = Bridges.of(network, held)
  is_unchecked = List.filled_by(network.mark_count(), mark => {
    network.is_benchmark(parts.roots[mark]) and bridges.is_beyond[mark]
  })

  loops = adjustment.loops.map(circuit => {
    millimeters = F64(circuit.length(network).units)
    Check { misclosure: circuit.misclosure, allowance: allowance(tolerance, millimeters) }
  })

  Quality { tolerance, loops, is_unchecked }
}

// Returns the allowance for a route of this length. It's in millimeters so that a float holds a
// loop's length exactly.
fn allowance(tolerance: Tolerance, millimeters: F64) -> Allowance {
  max(nearest(F64(tolerance.units) * millimeters.sqrt() / 10_000), 1)
}

fn nearest(tenths: F64) -> Int {
  tenths.round().to_int() else panic("no figure is more than the sum of the sections' own")
}
