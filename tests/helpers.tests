// Statistics and data that several test files share. None of this calls the package.

pub fn mean(values: [F64]) -> F64 {
  var total = 0.0
  for value in values { total += value }
  total / F64(values.size)
}

pub fn median(values: [F64]) -> F64 {
  in_order = values.sorted()
  (in_order[(values.size - 1) / 2] + in_order[values.size / 2]) / 2.0
}

// The variance whose divisor is the number of values, which makes it biased.
pub fn plug_in_variance(values: [F64]) -> F64 {
  center = mean(values)
  mean(values.map(value => (value - center) * (value - center)))
}

pub fn skewness(values: [F64]) -> F64 {
  center = mean(values)
  mean(values.map(value => (value - center).powi(3))) / plug_in_variance(values).pow(1.5)
}

// The mean of the values below a limit, and the mean of the others.
pub fn split_means(values: [F64], limit: F64) -> (F64, F64) {
  (mean(values.filter(value => value < limit)), mean(values.filter(value => value >= limit)))
}

pub fn difference(values: [F64], limit: F64) -> F64 {
  (below, others) = split_means(values, limit)
  others - below
}

// A statistic that changes if any record is added, lost or moved.
pub fn fingerprint(records: [Int]) -> F64 {
  var hash = 1
  for record in records { hash = (hash * 1009 + record + 1) % 1_000_000_007 }
  F64(hash)
}

// Returns the values one at a time, so that a test can choose its estimate and replicates.
pub type Script { values: List<F64>, used: Int }

pub fn Script.new(estimate: F64, replicates: [F64]) -> Script {
  Script { values: [estimate].list() + replicates, used: 0 }
}

pub fn Script.next(edit self) -> F64 {
  @used += 1
  @values[@used - 1]
}

// Records that each hold their own position.
pub fn numbered(count: Int) -> List<Int> { List.filled_by(count, position => position) }

// The spatial test scores "A" from Efron and Tibshirani, An Introduction to the Bootstrap, ch. 14.
pub const spatial_scores: List<F64> = [
  48.0, 36.0, 20.0, 29.0, 42.0, 42.0, 20.0, 42.0, 22.0, 41.0, 45.0, 14.0, 6.0,
  0.0, 33.0, 28.0, 34.0, 4.0, 32.0, 24.0, 47.0, 41.0, 24.0, 26.0, 30.0, 41.0,
]
