// Confidence intervals. A bootstrap's ends are quantiles of its replicates, and a jackknife's come
// from its standard error.

part of resample

pub data Interval { low: F64, high: F64 }

// Says whether the value is in the interval, which includes both of its ends.
pub fn Interval.contains(self, value: F64) -> Bool { @low <= value <= @high }

// Returns the interval that leaves an equal share of the replicates on each side.
pub fn Bootstrap.percentile_interval(self, confidence: F64 = 0.95) -> Interval fails Problem {
  claim never panics
  claim if succeeds { @encloses(result) }
  claim if @percentile_levels(confidence) returns levels {
    succeeds and @has_ends_at(result, levels)
  }

  claim if @percentile_levels(confidence) fails problem { fails problem }

  tail = tail_probability(confidence)
  check_variation(@replicates)
  interval = @interval_between(tail, 1.0 - tail)

  // This comes last, since too few replicates may all be on one side just by chance.
  @check_sides()
  interval
}

// Returns Efron's BC interval, which moves the percentile interval's ends to allow for replicates
// that fall more often on one side of the estimate than on the other.
pub fn Bootstrap.bias_corrected_interval(self, confidence: F64 = 0.95) -> Interval fails Problem {
  claim never panics
  claim if succeeds { @encloses(result) }
  claim if @efron_levels(confidence, 0.0) returns levels {
    succeeds and @has_ends_at(result, levels)
  }

  claim if @efron_levels(confidence, 0.0) fails problem { fails problem }

  @corrected_interval(confidence, 0.0)
}

// Returns Efron's BCa interval, which corrects for skew as well as bias. The jackknife has to be of
// the same design and statistic.
pub fn Bootstrap.bca_interval(self, jackknife: Jackknife, confidence: F64 = 0.95) -> Interval
    fails Problem {
  claim never panics
  claim if succeeds { @encloses(result) }
  claim if @bca_levels(jackknife, confidence) returns levels {
    succeeds and @has_ends_at(result, levels)
  }

  claim if @bca_levels(jackknife, confidence) fails problem { fails problem }

  if jackknife.estimate != @estimate or jackknife.layout != @layout { fail :mismatched_jackknife }

  // This comes first so that constant records get the same answer from every kind of interval.
  check_variation(@replicates)
  acceleration = jackknife.acceleration else fail :flat_jackknife
  @corrected_interval(confidence, acceleration)
}

// Returns the estimate minus and plus Student's t times the standard error, with no bias
// subtracted. Where units are few, it holds the truth more often than a bootstrap's intervals do,
// provided that the statistic gives any small strata fixed weights. It's symmetric, so it ignores
// skew and can include impossible values.
pub fn Jackknife.t_interval(self, confidence: F64 = 0.95) -> Interval fails Problem {
  claim never panics
  claim if succeeds { result.low.is_finite() and result.high.is_finite() }
  claim if @t_ends(confidence) returns ends { succeeds and (result.low, result.high) == ends }
  claim if @t_ends(confidence) fails problem { fails problem }

  // No standard error is negative, but that's only tested, since the prover can't follow `ldexp`.
  claim if succeeds and not (@standard_error < 0.0) { result.low <= @estimate <= result.high }

  tail = tail_probability(confidence)
  check_variation(@replicates)
  degrees = @degrees_of_freedom else fail :flat_jackknife

  margin = student.critical_value(tail, degrees) * @standard_error
  (low, high) = (@estimate - margin, @estimate + margin)
  if not (low.is_finite() and high.is_finite()) { fail :interval_not_finite }
  Interval { low, high }
}

fn Bootstrap.corrected_interval(self, confidence: F64, acceleration: F64) -> Interval
    fails Problem {
  claim never panics
  claim if succeeds { @encloses(result) }
  claim if @efron_levels(confidence, acceleration) returns levels {
    succeeds and @has_ends_at(result, levels)
  }

  claim if @efron_levels(confidence, acceleration) fails problem { fails problem }

  z = normal.quantile(tail_probability(confidence))
  check_variation(@replicates)
  z0 = @median_bias()
  @interval_between(corrected_level(z, z0, acceleration), corrected_level(-z, z0, acceleration))
}

// Returns the quantile of the replicates to use in place of the one whose normal quantile is z.
// It's formula 14.10 in Efron and Tibshirani, An Introduction to the Bootstrap.
fn corrected_level(z: F64, z0: F64, acceleration: F64) -> F64 fails Problem {
  divisor = 1.0 - acceleration * (z0 + z)

  // Past this point the end would jump to the opposite tail.
  if divisor <= 0.0 { fail :too_skewed }
  normal.cumulative(z0 + (z0 + z) / divisor)
}

// Returns Efron's z0, the normal quantile of the share of replicates that are below the estimate.
// A tie counts as half, or a statistic with few possible values would seem biased.
fn Bootstrap.median_bias(self) -> F64 fails Problem {
  @check_sides()
  below = F64(@replicates.count(value => value < @estimate and not ties.is_tie(value, @estimate)))
  tied = F64(@replicates.count(value => ties.is_tie(value, @estimate)))
  share = (below + tied / 2.0) / F64(@replicates.size)
  prove identical(share, @share_below())
  normal.quantile(share)
}

// Returns how often an interval may miss on each side.
fn tail_probability(confidence: F64) -> F64 fails Problem {
  if not (0.0 < confidence < 1.0) { fail :confidence_out_of_range }
  (1.0 - confidence) / 2.0
}

// Equal replicates, as from 30 patients of whom none relapsed, would give an interval of no width.
// That would claim a certainty that the data doesn't support, and so would one whose width is only
// rounding.
fn check_variation(replicates: [F64]) fails Problem {
  if ties.are_all_tied(replicates) { fail :no_variation }
}

// If no replicate reaches the estimate, then resampling itself has moved the statistic, and any
// interval would leave the estimate out.
fn Bootstrap.check_sides(self) fails Problem {
  claim fails == @is_one_sided()
  claim if fails { fails :one_sided }

  has_below = @replicates.any(value => value < @estimate)
  has_above = @replicates.any(value => value > @estimate)
  if has_below and has_above { return }
  if not @replicates.any(value => ties.is_tie(value, @estimate)) { fail :one_sided }
}

fn Bootstrap.interval_between(self, low_level: F64, high_level: F64) -> Interval fails Problem {
  claim succeeds == (@reaches(low_level) and @reaches(high_level))
  claim if fails { fails :too_few_replicates }
  claim if succeeds { @encloses(result) }
  claim if succeeds { @has_ends_at(result, (low_level, high_level)) }

  low_rank = @compute_rank(low_level)
  high_rank = @compute_rank(high_level)
  ascending = Ascending.of(@replicates)
  low = ascending.at(low_rank)
  high = ascending.at(high_rank)
  proof is_quantile_at(self, ascending.values, low_level, low_rank, low)
  proof is_quantile_at(self, ascending.values, high_level, high_rank, high)

  // Rounding isn't known to keep the order of two levels that are almost equal.
  if low <= high { Interval { low, high } } else { Interval { low: high, high: low } }
}

// Returns where a quantile lies among the sorted replicates, from 1 for the least. On average, the
// kth of B replicates has k / (B + 1) of the distribution below it. Its spec is `rank_of`.
fn Bootstrap.compute_rank(self, level: F64) -> F64 fails Problem {
  claim if succeeds { 1.0 <= result <= F64(@replicates.size) }
  claim if succeeds {
    result == @rank_of(level) or result == @rank_of(level).round()
  }

  claim succeeds == @reaches(level)
  claim if fails { fails :too_few_replicates }

  count = F64(@replicates.size)

  // Rounding keeps a rank that's meant to be whole, as for 90% of 19 replicates, from missing.
  rank = (level * (count + 1.0)).round_to(9)

  // The most extreme replicate can't stand in for one beyond it: the interval would be too short.
  if not (1.0 <= rank <= count) { fail :too_few_replicates }
  proof rounding_never_crosses(rank, @replicates.size)

  // Past a million replicates, the error in a level's last digit can reach the rank's ninth place.
  if (rank - rank.round()).abs() < count * 1e-15 { rank.round() } else { rank }
}
