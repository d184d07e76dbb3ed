// Arithmetic that never rounds, so that a test can judge the package's rounding.

import big { Integer }

// Its value is digits * 2^exponent. Every finite F64 is one, and so are their sums and products.
pub type Exact { digits: Integer, exponent: Int }

pub fn Exact.new(x: F64) -> Exact {
  (fraction, exponent) = x.frexp()
  digits = Integer.from_float(fraction.ldexp(53)) else panic("the number isn't finite")
  Exact { digits, exponent: exponent - 53 }.trimmed()
}

fn Exact.trimmed(self) -> Exact {
  zeros = @digits.magnitude.trailing_zeros() else return Exact { digits: @digits, exponent: 0 }
  Exact { digits: @digits.shr(zeros), exponent: @exponent + zeros }
}

// Returns the digits of two numbers for the same exponent, and that exponent.
fn aligned(a: Exact, b: Exact) -> (Integer, Integer, Int) {
  exponent = min(a.exponent, b.exponent)
  (a.digits.shl(a.exponent - exponent), b.digits.shl(b.exponent - exponent), exponent)
}

pub fn Exact.plus(self, other: Exact) -> Exact {
  (a, b, exponent) = aligned(self, other)
  Exact { digits: a.add(b), exponent }
}

pub fn Exact.minus(self, other: Exact) -> Exact {
  @plus(Exact { ..other, digits: other.digits.neg() })
}

pub fn Exact.times(self, other: Exact) -> Exact {
  Exact { digits: @digits.mul(other.digits), exponent: @exponent + other.exponent }
}

pub fn Exact.pow(self, n: Size) -> Exact {
  Exact { digits: @digits.pow(n), exponent: @exponent * n }
}

pub fn Exact.is_at_most(self, other: Exact) -> Bool { @minus(other).digits.sign() <= 0 }

// Returns the F64 that's nearest to the quotient.
pub fn Exact.ratio_to(self, other: Exact) -> F64 {
  (a, b, _) = aligned(self, other)
  a.divide_to_float(b) else panic("the ratio isn't finite")
}

fn Exact.without_factor(self, factor: Exact) -> Exact {
  odd = factor.trimmed()
  division = @digits.div_rem_floor(odd.digits) else panic("the factor is 0")
  if not division.remainder.is_zero() { panic("it isn't a factor") }
  Exact { digits: division.quotient, exponent: @exponent - odd.exponent }.trimmed()
}

// Returns how far `point` is from `origin` along `direction`.
pub fn height(point: [F64], origin: [F64], direction: [F64]) -> Exact {
  var total = Exact(0.0)
  for i, x in point {
    total = total.plus(Exact(x).minus(Exact(origin[i])).times(Exact(direction[i])))
  }

  total.trimmed()
}

// This is Bareiss's method. It swaps no rows, so the matrix has to be positive definite.
pub fn determinant(take rows: List<List<Exact>>) -> Exact {
  var pivot = Exact(1.0)
  for k in 0..rows.size {
    for i in k + 1..rows.size {
      for j in k + 1..rows.size {
        minor = rows[i][j].times(rows[k][k]).minus(rows[i][k].times(rows[k][j]))
        rows[i][j] = minor.without_factor(pivot)
      }
    }

    pivot = rows[k][k]
  }

  pivot
}

expect Exact(1e308).plus(Exact(-5e-324)).minus(Exact(1e308)).ratio_to(Exact(1.0)) == -5e-324
expect Exact(0.3).is_at_most(Exact(0.3))
expect not Exact(0.1).times(Exact(10.0)).is_at_most(Exact(1.0))

test "the determinant of a known matrix" {
  rows = [[2.5, -1.0, 0.0], [-1.0, 6.0, 0.75], [0.0, 0.75, 2.0]]
  expect determinant(rows.map(row => row.map(x => Exact(x)))).ratio_to(Exact(1.0)) == 26.59375
}
