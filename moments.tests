const spread_of_two = [2.0, 4.0, 4.0, 4.0, 5.0, 5.0, 7.0, 9.0]

test "the moments are right at any scale" {
  exponent = each(-1070, -600, 0, 600, 1020)
  values = spread_of_two.map(value => value.ldexp(exponent))
  expect root_mean_square_deviation(values) == (2.0).ldexp(exponent)
  expect mean_excess(values, (1.0).ldexp(exponent)) == (4.0).ldexp(exponent)
  expect skewness(values) == 5.25 / 8.0
}

test "a large common part costs no accuracy" {
  values = spread_of_two.map(value => value + 1e15)
  expect root_mean_square_deviation(values) == 2.0
  expect mean_excess(values, 1e15) == 5.0
}

test "the largest numbers don't overflow" {
  top = F64.max_value()
  expect root_mean_square_deviation([top, -top]) == top
  expect mean_excess([top, top], 0.0) == top
}

test "equal values have no spread and no excess" (value: F64, extra: u8) {
  if not value.is_finite() { return }
  values = List.filled(Int(extra) + 1, value)
  expect root_mean_square_deviation(values) == 0.0
  expect mean_excess(values, value) == 0.0
  expect skewness(values) is none
}
