// The terms in which the claims about intervals are written. A level is the share of the
// bootstrap's distribution that's below an end.

part of resample

// The interval's ends are finite and in order, and neither is beyond the replicates.
pub spec fn Bootstrap.encloses(self, interval: Interval) -> Bool {
  interval.low.is_finite()
    and interval.high.is_finite()
    and interval.low <= interval.high
    and (any replicate in @replicates { replicate <= interval.low })
    and (any replicate in @replicates { replicate >= interval.high })
}

// The interval has an end at each level.
pub spec fn Bootstrap.has_ends_at(self, interval: Interval, levels: (F64, F64)) -> Bool {
  (@is_quantile(interval.low, levels.0) and @is_quantile(interval.high, levels.1))
    or (@is_quantile(interval.low, levels.1) and @is_quantile(interval.high, levels.0))
}

// The value is between the sorted replicates at the level's rank rounded down and rounded up. So at
// a whole rank, it's exactly that replicate.
pub spec fn Bootstrap.is_quantile(self, value: F64, level: F64) -> Bool {
  F64(@replicates.count(replicate => replicate < value)) < @rank_of(level)
    and @rank_of(level) < F64(@replicates.count(replicate => replicate <= value) + 1)
}

// The least replicate has rank 1. Skipped resamples have none. This is the spec of `compute_rank`.
pub spec fn Bootstrap.rank_of(self, level: F64) -> F64 {
  (level * (F64(@replicates.size) + 1.0)).round_to(9)
}

// The level's rank isn't beyond the least or the greatest replicate's.
pub spec fn Bootstrap.reaches(self, level: F64) -> Bool {
  1.0 <= @rank_of(level) <= F64(@replicates.size)
}

// The least and the greatest of the values don't count as equal. The code asks the opposite, by
// `ties.are_all_tied`.
pub spec fn vary(values: [F64]) -> Bool {
  values.min() is some(least)
    and values.max() is some(greatest)
    and not count_as_equal(least, greatest)
}

// All the replicates are on one side of the estimate, and none counts as equal to it.
pub spec fn Bootstrap.is_one_sided(self) -> Bool {
  (every replicate in @replicates { not count_as_equal(replicate, @estimate) })
    and ((every replicate in @replicates { replicate < @estimate })
      or (every replicate in @replicates { replicate > @estimate }))
}

// The levels of a percentile interval's ends, or why it has none.
pub spec fn Bootstrap.percentile_levels(self, confidence: F64) -> (F64, F64) fails Problem {
  if not (0.0 < confidence < 1.0) { fail :confidence_out_of_range }
  if not vary(@replicates) { fail :no_variation }

  tail = (1.0 - confidence) / 2.0
  if not (@reaches(tail) and @reaches(1.0 - tail)) { fail :too_few_replicates }
  if @is_one_sided() { fail :one_sided }
  (tail, 1.0 - tail)
}

// The levels of a BCa interval's ends, or why it has none.
pub spec fn Bootstrap.bca_levels(self, jackknife: Jackknife, confidence: F64) -> (F64, F64)
    fails Problem {
  is_matched = jackknife.estimate == @estimate and jackknife.layout == @layout
  if not is_matched { fail :mismatched_jackknife }
  if not vary(@replicates) { fail :no_variation }
  acceleration = jackknife.acceleration else fail :flat_jackknife
  @efron_levels(confidence, acceleration)
}

// The levels that Efron's formula gives, or why it gives none. BC's acceleration is 0.
pub spec fn Bootstrap.efron_levels(self, confidence: F64, acceleration: F64) -> (F64, F64)
    fails Problem {
  if not (0.0 < confidence < 1.0) { fail :confidence_out_of_range }
  if not vary(@replicates) { fail :no_variation }
  if @is_one_sided() { fail :one_sided }

  z = normal.quantile((1.0 - confidence) / 2.0)
  z0 = normal.quantile(@share_below())
  (low, high) = (z0 + z, z0 + -z)
  if 1.0 - acceleration * low <= 0.0 or 1.0 - acceleration * high <= 0.0 { fail :too_skewed }

  levels = (
    normal.cumulative(z0 + low / (1.0 - acceleration * low)),
    normal.cumulative(z0 + high / (1.0 - acceleration * high)),
  )
  if not (@reaches(levels.0) and @reaches(levels.1)) { fail :too_few_replicates }
  levels
}

// The ends of a t interval, or why it has none.
pub spec fn Jackknife.t_ends(self, confidence: F64) -> (F64, F64) fails Problem {
  if not (0.0 < confidence < 1.0) { fail :confidence_out_of_range }
  if not vary(@replicates) { fail :no_variation }
  degrees = @degrees_of_freedom else fail :flat_jackknife

  t = student.critical_value((1.0 - confidence) / 2.0, degrees)
  ends = (@estimate - t * @standard_error, @estimate + t * @standard_error)
  if not (ends.0.is_finite() and ends.1.is_finite()) { fail :interval_not_finite }
  ends
}

// The share of the replicates that are below the estimate, with half of those that tie with it.
pub spec fn Bootstrap.share_below(self) -> F64 {
  claim if not @is_one_sided() { 0.0 < result < 1.0 } by { share_is_inside(self) }

  below = F64(@replicates.count(replicate => is_clearly_below(replicate, @estimate)))
  tied = F64(@replicates.count(replicate => count_as_equal(replicate, @estimate)))
  (below + tied / 2.0) / F64(@replicates.size)
}

// Two values of a statistic differ by at most 1e-12 times the larger of their absolute values. This
// is the spec of `ties.is_tie`.
pub spec fn count_as_equal(a: F64, b: F64) -> Bool { (a - b).abs() * 1e12 <= max(a.abs(), b.abs()) }

pub spec fn is_clearly_below(a: F64, b: F64) -> Bool { a < b and not count_as_equal(a, b) }
