// The numbers that the solver can work in: floats, or pairs of them for twice as many digits.

pub trait Real: Plain {
  // The nearest number to `numerator / denominator`, both of which a float can hold exactly.
  ratio(numerator: Int, denominator: Int) -> Self uses nothing
  negated(self) -> Self uses nothing
  plus(self, other: Self) -> Self uses nothing
  times(self, other: Self) -> Self uses nothing
  over(self, other: Self) -> Self uses nothing
}

pub fn Real.minus(self, other: Self) -> Self { @plus(other.negated()) }

pub fn whole<R: Real>(number: Int) -> R { R.ratio(number, 1) }

pub fn from_decimal<R: Real, D: Decimal>(number: D) -> R { R.ratio(number.units, 10.pow(D.places)) }

pub F64 is Real {
  fn ratio(numerator: Int, denominator: Int) -> F64 { F64(numerator) / F64(denominator) }
  fn negated(self) -> F64 { -self }
  fn plus(self, other: F64) -> F64 { self + other }
  fn times(self, other: F64) -> F64 { self * other }
  fn over(self, other: F64) -> F64 { self / other }
}

// A double-double number, which has about 31 digits. `rounded` is the nearest float, and `rest` is
// what that leaves out. The order of the operations below matters, since they recover what each
// rounding loses.
pub type Wide { pub readonly rounded: F64, rest: F64 }

pub Wide is Real {
  fn ratio(numerator: Int, denominator: Int) -> Wide {
    Wide { rounded: F64(numerator), rest: 0 }.over(Wide { rounded: F64(denominator), rest: 0 })
  }

  fn negated(self) -> Wide { Wide { rounded: -@rounded, rest: -@rest } }

  fn plus(self, other: Wide) -> Wide {
    sum = exact_sum(@rounded, other.rounded)
    exact_sum(sum.rounded, sum.rest + (@rest + other.rest))
  }

  fn times(self, other: Wide) -> Wide {
    product = @rounded * other.rounded
    lost = @rounded.mul_add(other.rounded, -product)
    exact_sum(product, lost + (@rounded * other.rest + @rest * other.rounded))
  }

  fn over(self, other: Wide) -> Wide {
    quotient = @rounded / other.rounded
    remainder = (-quotient).mul_add(other.rounded, @rounded) + (@rest - quotient * other.rest)
    exact_sum(quotient, remainder / other.rounded)
  }
}

// Knuth's two-sum, which loses nothing.
fn exact_sum(a: F64, b: F64) -> Wide {
  rounded = a + b
  from_b = rounded - a
  Wide { rounded, rest: (a - (rounded - from_b)) + (b - from_b) }
}
