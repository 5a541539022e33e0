// Quantiles of finite numbers. They're those of `sorted.quantiles`, which has no claims about its
// values, and so would leave nothing to prove about an interval's ends.

import sorted/numbers

pub type Ascending { pub readonly values: List<F64> }
  claim @values.size >= 2 and every value in @values { value.is_finite() }
  claim every a in 0..@values.size {
    every b in a..@values.size { @values[a] <= @values[b] }
  }

pub fn Ascending.of(values: [F64]) -> Ascending {
  require values.size >= 2, values.all(value => value.is_finite())
  claim is_permutation(result.values, values)

  var in_order = copy values
  numbers.sort_floats(edit in_order)
  Ascending { values: in_order }
}

// Returns the value at a position from 0 for the least to 1 for the greatest.
pub fn Ascending.at(self, position: F64) -> F64 {
  require 0.0 <= position <= 1.0
  claim @values[0] <= result <= @values[@values.size - 1]

  // At most `rank` values are below the result, and at least `rank - 1` aren't above it.
  spec rank = position * F64(@values.size - 1) + 1.0
  spec rounding = F64(@values.size) * 1e-15
  claim F64(@values.count(value => value < result)) <= rank + rounding
  claim F64(@values.count(value => value <= result)) >= rank - 1.0 - rounding

  last = @values.size - 1
  index = position * F64(last)
  below = index.to_int_clamped(0, last - 1)
  prove F64(below) <= index
  prove index <= F64(below) + 1.0 + F64(@values.size) * 5e-16
  quantile = between(@values[below], @values[below + 1], index - F64(below))
  prove @values.count(value => value < quantile) <= below + 1
  prove @values.count(value => value <= quantile) >= below + 1
  quantile
}

// Measures from the nearer end, so that a weight of 0 or 1 gives that end exactly.
// The weight is at most 1, apart from rounding.
fn between(low: F64, high: F64, weight: F64) -> F64 {
  require low.is_finite(), high.is_finite(), low <= high, 0.0 <= weight <= 2.0
  claim low <= result <= high

  // Adding nothing would still turn -0.0 into 0.0.
  if weight == 0.0 or low == high { return low }

  gap = high - low
  value = if not gap.is_finite() {
    low * (1.0 - weight) + high * weight
  } else if weight < 0.5 {
    low + gap * weight
  } else {
    high - gap * (1.0 - weight)
  }

  // No value is known to need this, but it settles the claim however the lines above round.
  value.clamp(low, high)
}
