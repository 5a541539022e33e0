// The bootstrap, which recomputes a statistic on samples that are drawn with replacement.

part of resample

pub const default_replicates = 10_000

pub type Bootstrap {
  // The statistic of the original records.
  pub readonly estimate: F64,
  // The statistic of each resample, in the order in which they were drawn.
  pub readonly replicates: List<F64>,
  pub readonly standard_error: F64,
  // How far the estimate tends to be above the truth. Subtract it to correct the estimate.
  pub readonly bias: F64,
  unit_count: Int,
}

// Evaluates the statistic once on the original records, and once on each of `replicates` resamples.
// Those are the ones that as many calls of `draw` would return.
pub fn Design.bootstrap<T: Copy, E>(
  self,
  statistic: fn([T]) -> F64 fails E,
  edit rng: random.Rng,
  replicates: Int = default_replicates,
) -> Bootstrap fails Problem | E {
  if replicates < 2 { fail Problem.too_few_replicates }
  estimate = @estimate(statistic)

  var values = List<F64>()
  for index in 0..replicates {
    value = statistic(@draw(edit rng))
    if not value.is_finite() { fail Problem.replicate_not_finite(index) }
    values.push(value)
  }

  Bootstrap.of(estimate, values, @unit_count())
}

fn Bootstrap.of(estimate: F64, take replicates: List<F64>, unit_count: Int) -> Bootstrap {
  require replicates.size >= 2

  bessel_correction = F64(replicates.size) / F64(replicates.size - 1)
  Bootstrap {
    estimate,
    standard_error: moments.root_mean_square_deviation(replicates) * bessel_correction.sqrt(),
    bias: moments.mean_excess(replicates, estimate),
    replicates,
    unit_count,
  }
}
