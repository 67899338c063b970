// Checks the solver's answer against the normal equations, in whole numbers.
//
// Heights are the least-squares solution exactly when the weighted residuals cancel at each mark
// that isn't a benchmark. Then no mark can move without raising the weighted sum of their squares.
import ./network { Network }
import ./survey { FineMeters }

// Weights are this over a length in millimeters, so even the longest section's has eight digits.
const weight_scale: i128 = 1_000_000_000_000_000_000

// Whether the weighted mean of the signed residuals is within 0.0101 mm of zero at each mark that
// isn't a benchmark. Rounding the heights at its two ends moves a residual by up to 0.01 mm, and
// the other hundredth is for the rounding of floats and weights.
pub fn is_balanced(network: Network, residuals: [FineMeters]) -> Bool {
  for mark, indexes in network.links_at {
    if network.is_benchmark(mark) { continue }
    var total: i128 = 0, total_weight: i128 = 0
    for index in indexes {
      link = network.links[index]
      weighted = i128(residuals[index].units) * weight_scale / i128(link.length.units)
      total += if link.to == mark { weighted } else { -weighted }
      total_weight += weight_scale / i128(link.length.units)
    }

    if max(total, -total) > total_weight + total_weight / 100 { return false }
  }

  true
}
