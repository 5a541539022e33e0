// Summaries of a list of finite numbers, which stay accurate however large, small or close together
// the numbers are.

import math

// Returns how far the mean of the values is above the baseline.
pub fn mean_excess(values: [F64], baseline: F64) -> F64 {
  require not values.is_empty()

  weighted_excess([values], [F64(values.size)], baseline)
}

// Returns how far a weighted mean of the groups' means is above the baseline.
pub fn weighted_excess(groups: [[F64]], weights: [F64], baseline: F64) -> F64 {
  require groups.size == weights.size, groups.all(values => not values.is_empty())

  // No mean is ever rounded, since the excess may be far smaller than it is.
  total_weight = math.exact_sum(weights)
  var total = math.ExactSum.new()
  for number, values in groups {
    weight = weights[number] / F64(values.size) / total_weight
    for value in values {
      total.add_product(value, weight)
      total.add_product(-baseline, weight)
    }
  }

  total.value()
}

// Returns the standard deviation whose divisor is the number of values. It's exactly 0 if they're
// all equal.
pub fn root_mean_square_deviation(values: [F64]) -> F64 {
  require not values.is_empty()

  deviations = Deviations.of(values)
  deviations.mean_power(2).sqrt().ldexp(deviations.exponent)
}

// Returns the skewness, or none if the values are all equal.
pub fn skewness(values: [F64]) -> F64? {
  require not values.is_empty()

  deviations = Deviations.of(values)
  variance = deviations.mean_power(2)
  if variance == 0.0 { return none }
  deviations.mean_power(3) / (variance * variance.sqrt())
}

// The mean square and the mean cube of some values' distances from their own mean.
pub data Central { square: F64, cube: F64 }

// Returns each group's moments, and an exponent. So that they can be added up, the distances of all
// the groups are in units of 2^exponent. Some square is positive unless no group varies.
pub fn of_groups(groups: [[F64]]) -> (List<Central>, Int) {
  require groups.all(values => not values.is_empty())

  all = groups.map(values => Deviations.of(values))

  // A group of equal values mustn't set the unit, or large ones would hide how the others vary.
  exponents = all.filter_map(group => if group.are_all_zero() { none } else { group.exponent })
  exponent = exponents.max() else 0
  central = all.map(group => Central {
    square: group.mean_power(2).ldexp(2 * (group.exponent - exponent)),
    cube: group.mean_power(3).ldexp(3 * (group.exponent - exponent)),
  })

  (central, exponent)
}

// Each value's distance from the mean, in units of 2^exponent. The unit is close to the largest
// value, so that their powers neither overflow nor vanish.
type Deviations { scaled: List<F64>, exponent: Int }

fn Deviations.of(values: [F64]) -> Deviations {
  require not values.is_empty()

  var largest = 0.0
  for value in values { largest = max(largest, value.abs()) }
  (_, exponent) = largest.frexp()

  // Measuring from one of the values first keeps the digits in which they differ.
  origin = values[0].ldexp(-exponent)
  offsets = values.map(value => value.ldexp(-exponent) - origin)
  mean = mean_excess(offsets, 0.0)
  Deviations { scaled: offsets.map(offset => offset - mean), exponent }
}

fn Deviations.are_all_zero(self) -> Bool { @scaled.all(deviation => deviation == 0.0) }

fn Deviations.mean_power(self, power: Int) -> F64 {
  math.exact_sum(@scaled.map(deviation => deviation.powi(power))) / F64(@scaled.size)
}
