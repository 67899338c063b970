fn wide(number: Int) -> Wide { whole<Wide>(number) }

test "a wide number keeps digits that a float would lose" {
  large = wide(1_000_000_000_000_001)
  expect large.times(large).minus(large.plus(wide(1)).times(large.minus(wide(1)))).rounded == 1
  expect large.plus(Wide.ratio(1, 1024)).minus(large).rounded == 1.0 / 1024
}

test "fractions add, multiply and divide to within 30 digits" (a: u16, b: u16, c: u16, d: u16) {
  (p, q, r, s) = (Int(a) + 1, Int(b) + 1, Int(c) + 1, Int(d) + 1)
  (x, y) = (Wide.ratio(p, q), Wide.ratio(r, s))
  for (found, exact) in [
    (x.plus(y), Wide.ratio(p * s + r * q, q * s)),
    (x.times(y), Wide.ratio(p * r, q * s)),
    (x.over(y), Wide.ratio(p * s, q * r)),
  ] {
    expect found.minus(exact).rounded.abs() <= 1e-30 * exact.rounded
  }
}
