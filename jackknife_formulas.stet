// The jackknife's formulas, in the letters of NOTES.md. k is how many units would cover the records
// once. v and t are the mean square and the mean cube of the replicates' deviations from their own
// mean, and e is their mean excess over the estimate.
//
// On paper, the formulas without strata are those with strata, for just one. But they round
// differently, so both shapes have to stay, or answers would change in their last bits.

part of resample

type Summary { standard_error: F64, bias: F64, acceleration: F64?, degrees_of_freedom: F64? }

fn Summary.without_strata(replicates: [F64], estimate: F64, k: F64) -> Summary {
  root_v = moments.root_mean_square_deviation(replicates)
  e = moments.mean_excess(replicates, estimate)

  // This is t / v^1.5. It has no scale, so that of mere rounding errors would be as large as a real
  // one.
  skewness = if ties.are_all_tied(replicates) { none } else { moments.skewness(replicates) }

  // The replicates share most of their records, so they vary far less than new samples would. The
  // factor k - 1 makes up for that.
  Summary {
    standard_error: root_v * (k - 1.0).sqrt(),
    bias: e * (k - 1.0),
    acceleration: skewness.map(skew => -skew / (6.0 * k.sqrt())),
    degrees_of_freedom: k - 1.0,
  }
}

// Each stratum's replicates are measured from their own mean, since no resample trades one
// stratum's units for another's.
fn Summary.with_strata<T: Copy>(replicates: [F64], estimate: F64, strata: Strata<T>) -> Summary {
  require replicates.size == strata.first_unit(strata.list.size)
  claim result.acceleration is none or (vary(replicates) and strata.vary_within(replicates))
  claim (result.degrees_of_freedom is not none)
    == (vary(replicates) and strata.vary_within(replicates))

  groups = List.filled_by(
    strata.list.size,
    number => replicates[strata.first_unit(number)..strata.ends[number]],
  )
  prove every number, end in strata.ends {
    0 <= strata.first_unit_spec(number) <= end <= replicates.size
      and identical(groups[number], replicates[strata.first_unit_spec(number)..end])
  }

  ks = strata.list.map(stratum => stratum.units.effective_count(stratum.records.size))
  (central, exponent) = moments.of_groups(groups)
  spreads = List.filled_by(ks.size, number => {
    Spread { k: ks[number], v: central[number].square, t: central[number].cube }
  })

  // The first test implies the second, and is only here because that isn't proved of floats.
  is_flat = ties.are_all_tied(replicates) or groups.all(group => ties.are_all_tied(group))
  prove is_flat or any number in 0..groups.size { vary(groups[number]) }
  variance = stratified_variance(spreads)
  Summary {
    standard_error: variance.sqrt().ldexp(exponent),
    bias: stratified_bias(groups, ks, estimate),
    acceleration: if is_flat { none } else { stratified_acceleration(spreads) },
    degrees_of_freedom: if is_flat { none } else { welch_degrees(spreads, variance) },
  }
}

// One stratum's k, v and t. So that no power overflows, the deviations of all the strata are
// divided by one power of two. That scales the variance, and cancels out of the other formulas.
type Spread { k: F64, v: F64, t: F64 }

// Σ (k - 1) v.
fn stratified_variance(spreads: [Spread]) -> F64 {
  var variance = math.ExactSum.new()
  for Spread { k, v, .. } in spreads { variance.add_product(k - 1.0, v) }
  variance.value()
}

// Σ (k - 1), times Σ (k e) / Σ k. A stratum counts by its k, and not by its share of the
// replicates, which is another number in moving blocks.
fn stratified_bias(groups: [[F64]], ks: [F64], estimate: F64) -> F64 {
  math.exact_sum(ks.map(k => k - 1.0)) * moments.weighted_excess(groups, ks, estimate)
}

// -Σ ((k - 1)³ t / k²), divided by 6 (Σ ((k - 1)² v / k))^1.5.
fn stratified_acceleration(spreads: [Spread]) -> F64 {
  var cubes = math.ExactSum.new(), squares = math.ExactSum.new()
  for Spread { k, v, t } in spreads {
    cubes.add_product((k - 1.0).powi(3) / k.powi(2), t)
    squares.add_product((k - 1.0).powi(2) / k, v)
  }

  -cubes.value() / (6.0 * squares.value().pow(1.5))
}

// (Σ w)² divided by Σ (w² / (k - 1)), where w is (k - 1) v, so that Σ w is the variance.
fn welch_degrees(spreads: [Spread], variance: F64) -> F64 {
  // No term is negative, so nothing cancels, and a plain sum is accurate enough. It has to stay
  // plain, since an exact one would change the last bits of t intervals.
  var divisor = 0.0
  for Spread { k, v, .. } in spreads { divisor += (k - 1.0) * v.powi(2) }
  variance.powi(2) / divisor
}
