import ./survey { Length, Section, Survey }

// A benchmark, a mark with two sections to it, and a cut-off pair with two sections between them.
// In each pair of sections the second runs backward, and is three times as long.
fn network_with(short: Length) -> Network {
  var survey = Survey.new()
  for name in ["BM", "A", "B", "C"] { survey.add_mark(name) }
  survey.add_benchmark("BM", 0)
  for (from, to) in [("BM", "A"), ("B", "C")] {
    survey.add_section("{from}{to}", from, to, Section { difference: 0, length: short })
    survey.add_section("{to}{from}", to, from, Section { difference: 0, length: short * 3 })
  }

  Network.of(survey, [:used, :used, :used, :used])
}

fn accepts(network: Network, residuals: [Int]) -> Bool {
  is_balanced(network, residuals.map(units => FineMeters.units(units)))
}

test "residuals are balanced only if they're shared out in proportion to length" {
  network = network_with(Length.units(each(1, 700_000, 33_333_333_333)))
  share = each(100, -100, 10_000_000_000)
  expect accepts(network, [share, 3 * share, share, 3 * share])
  expect not accepts(network, [2 * share, 2 * share, share, 3 * share])
  expect not accepts(network, [3 * share, share, share, 3 * share])
  expect not accepts(network, [share, -3 * share, share, 3 * share])
}

test "a mark can be off by its rounding and no more, in a cut-off group too" {
  network = network_with(Length.units(each(1, 700_000, 33_333_333_333)))
  error = each(-3..=3)
  expect accepts(network, [100 + error, 300 - error, 100, 300]) == (error.abs() <= 1)
  expect accepts(network, [100, 300, 100 + error, 300 - error]) == (error.abs() <= 1)
}
