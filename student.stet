// Student's t distribution, whose degrees of freedom needn't be whole.

import math
import ./normal

// Returns the t that has this probability above it. It's for at least one degree of freedom, and a
// tail from 1e-17 to a half.
pub fn critical_value(tail: F64, degrees: F64) -> F64 {
  require 0.0 < tail <= 0.5
  claim not (result < 0.0)

  // The search loses digits as the degrees grow, and the expansion gains them. Here both have nine.
  if degrees > 1e5 { from_normal(tail, degrees) } else { by_bisection(tail, degrees) }
}

// It's the start of formula 26.7.5 in Abramowitz and Stegun, Handbook of Mathematical Functions.
fn from_normal(tail: F64, degrees: F64) -> F64 {
  z = normal.quantile(tail).abs()
  square = z * z
  first = (square + 1.0) / 4.0
  second = ((5.0 * square + 16.0) * square + 3.0) / 96.0
  z * (1.0 + (first + second / degrees) / degrees)
}

// Each step halves the range of t's logarithm, so that a t of any size gets as many digits.
fn by_bisection(tail: F64, degrees: F64) -> F64 {
  var low = 1e-17, high = 1e17  // With one degree of freedom, 3e-18 is above 1e17.
  for _ in 0..60 {
    middle = (low * high).sqrt()
    if probability_above(middle, degrees) > tail { low = middle } else { high = middle }
  }

  high
}

// For a positive t, it's half of the regularized incomplete beta function of x, a and b.
fn probability_above(t: F64, degrees: F64) -> F64 {
  (a, b) = (degrees / 2.0, 0.5)
  ratio = t * t / degrees
  (x, complement) = (1.0 / (1.0 + ratio), ratio / (1.0 + ratio))

  // This is x^a (1 - x)^b / B(a, b).
  gammas = (a + b).ln_gamma() - a.ln_gamma()
  factor = (gammas - a * ratio.log1p()).exp() * (complement / math.pi).sqrt()

  // The fraction converges quickly on one side of this point, and its mirror image on the other.
  if x < (a + 1.0) / (a + b + 2.0) {
    factor / (a * beta_fraction(x, a, b)) / 2.0
  } else {
    (1.0 - factor / (b * beta_fraction(complement, b, a))) / 2.0
  }
}

// Returns 1 + d1 / (1 + d2 / (1 + …)), from the same book's formula 26.5.8. Where it's used, the
// terms after the first 128 don't change it.
fn beta_fraction(x: F64, a: F64, b: F64) -> F64 {
  var rest = 1.0
  for pair in reverse 0..64 {
    m = F64(pair)
    odd = -(a + m) * (a + b + m) * x / ((a + 2.0 * m) * (a + 2.0 * m + 1.0))
    even = (m + 1.0) * (b - m - 1.0) * x / ((a + 2.0 * m + 1.0) * (a + 2.0 * m + 2.0))
    rest = 1.0 + odd / (1.0 + even / rest)
  }

  rest
}
