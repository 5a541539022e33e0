// Quantiles of finite numbers, by rank. `sorted.quantiles` interpolates in the same way, but has no
// claims about its values, and takes a position from 0 to 1, which can't name every rank exactly.

import sorted/numbers

pub type Ascending { pub readonly values: List<F64> }
  claim @values.size >= 2 and every value in @values { value.is_finite() }
  claim every a in 0..@values.size {
    every b in a..@values.size { @values[a] <= @values[b] }
  }

pub fn Ascending.of(values: [F64]) -> Ascending {
  require values.size >= 2, values.all(value => value.is_finite())
  claim is_permutation(result.values, values)

  var in_order = copy values
  numbers.sort_floats(edit in_order)
  Ascending { values: in_order }
}

// Returns the value at a rank, which is 1 for the least. Between whole ranks, it's interpolated.
pub fn Ascending.at(self, rank: F64) -> F64 {
  require 1.0 <= rank <= F64(@values.size)
  claim @values[0] <= result <= @values[@values.size - 1]
  claim F64(@values.count(value => value < result)) < rank
  claim rank < F64(@values.count(value => value <= result) + 1)

  whole = rank.to_int() else panic("a rank is at most the number of values")
  if rank == F64(whole) {
    prove @values.count(value => value < @values[whole - 1]) < whole
    prove @values.count(value => value <= @values[whole - 1]) >= whole
    return @values[whole - 1]
  }

  quantile = between(@values[whole - 1], @values[whole], rank - rank.floor())
  prove @values.count(value => value < quantile) <= whole
  prove @values.count(value => value <= quantile) >= whole
  quantile
}

// Measures from the nearer end, which loses fewer digits.
fn between(low: F64, high: F64, weight: F64) -> F64 {
  require low.is_finite(), high.is_finite(), low <= high, 0.0 <= weight <= 1.0
  claim low <= result <= high

  // Adding nothing would still turn -0.0 into 0.0.
  if low == high { return low }

  gap = high - low
  value = if not gap.is_finite() {
    low * (1.0 - weight) + high * weight
  } else if weight < 0.5 {
    low + gap * weight
  } else {
    high - gap * (1.0 - weight)
  }

  // No value is known to need this, but it settles the claim however the lines above round.
  value.clamp(low, high)
}
