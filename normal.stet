// The standard normal distribution.

// Returns the probability of a value below z.
pub fn cumulative(z: F64) -> F64 { 0.5 * (-z / (2.0).sqrt()).erfc() }

// Returns the value that has this probability below it.
pub fn quantile(probability: F64) -> F64 {
  require 0.0 < probability < 1.0

  if probability == 0.5 { return 0.0 }
  if probability < 0.5 { lower_quantile(probability) } else { -lower_quantile(1.0 - probability) }
}

// An interval needs only two quantiles, so bisection is fast enough. It searches the lower half,
// where even a tiny probability keeps all its digits.
fn lower_quantile(probability: F64) -> F64 {
  var low = -40.0, high = 0.0  // The probability below -40 is less than any positive F64.
  for _ in 0..64 {
    middle = (low + high) / 2.0
    if cumulative(middle) < probability { low = middle } else { high = middle }
  }

  high
}
