// Quantiles of finite numbers. They're those of `sorted.quantiles`, which has no claims about its
// values, and so would leave nothing to prove about an interval's ends.

import sorted/numbers

pub fn in_order(values: [F64]) -> List<F64> {
  proved require every value in values { value.is_finite() }
  claim is_permutation(result, values)
  claim is_ascending(result)

  var ascending = copy values
  numbers.sort_floats(edit ascending)
  ascending
}

pub spec fn is_ascending(values: [F64]) -> Bool {
  (every value in values { value.is_finite() }) and every a in 0..values.size {
    every b in a..values.size { values[a] <= values[b] }
  }
}

// Returns the value at a position from 0 for the least to 1 for the greatest.
pub fn at(ascending: [F64], position: F64) -> F64 {
  proved require ascending.size >= 2 and is_ascending(ascending)
  proved require 0.0 <= position <= 1.0
  claim ascending[0] <= result <= ascending[ascending.size - 1]

  // At most `rank` values are below the result, and at least `rank - 1` aren't above it.
  spec rank = position * F64(ascending.size - 1) + 1.0
  spec rounding = F64(ascending.size) * 1e-15
  claim F64(ascending.count(value => value < result)) <= rank + rounding
  claim F64(ascending.count(value => value <= result)) >= rank - 1.0 - rounding

  last = ascending.size - 1
  index = position * F64(last)
  below = index.to_int_clamped(0, last - 1)
  prove F64(below) <= index
  prove index <= F64(below) + 1.0 + F64(ascending.size) * 5e-16
  quantile = between(ascending[below], ascending[below + 1], index - F64(below))
  prove ascending.count(value => value < quantile) <= below + 1
  prove ascending.count(value => value <= quantile) >= below + 1
  quantile
}

// Measures from the nearer end, so that a weight of 0 or 1 gives that end exactly.
fn between(low: F64, high: F64, weight: F64) -> F64 {
  proved require low.is_finite() and high.is_finite() and low <= high and 0.0 <= weight <= 2.0
  claim low <= result <= high

  // Adding nothing would still turn -0.0 into 0.0.
  if weight == 0.0 or low == high { return low }

  gap = high - low
  value = if not gap.is_finite() {
    low * (1.0 - weight) + high * weight
  } else if weight < 0.5 {
    low + gap * weight
  } else {
    high - gap * (1.0 - weight)
  }

  // No value is known to need this, but it settles the claim however the lines above round.
  value.clamp(low, high)
}
