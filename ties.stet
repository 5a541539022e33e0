// Which values of a statistic count as equal. Values that should be the same often differ in their
// last bits, by the order in which their records were added up.

// Says whether two values differ by at most 1e-12 times the larger of their absolute values.
pub fn is_tie(a: F64, b: F64) -> Bool {
  // Near the limit this product is exact, where 1e-12 times a tiny value would be rounded.
  (a - b).abs() * 1e12 <= max(a.abs(), b.abs())
}

// Says whether the least and the greatest of some finite values count as equal.
pub fn are_all_tied(values: [F64]) -> Bool {
  least = values.min() else return true
  greatest = values.max() else return true
  is_tie(least, greatest)
}
