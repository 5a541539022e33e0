// The bootstrap, which recomputes a statistic on samples that are drawn with replacement.

part of resample

pub const default_replicates = 10_000

// What to do when the statistic of a resample is NaN or infinite, as a correlation is when the same
// record is drawn every time.
pub type IfNotFinite =
  | refuse
  // The results then describe only the other resamples, which misleads unless few are skipped.
  | skip

pub type Bootstrap {
  // The statistic of the original records.
  pub readonly estimate: F64,
  // The statistic of each resample, in the order in which they were drawn.
  pub readonly replicates: List<F64>,
  // How many resamples are missing from `replicates`, which takes `if_not_finite: :skip`.
  pub readonly skipped: Int,
  pub readonly standard_error: F64,
  // How far the estimate tends to be above the truth. Subtract it to correct the estimate, unless
  // the blocks are `:moving`. It then also reflects that records near the ends are in fewer blocks.
  pub readonly bias: F64,
  layout: Layout,
}
  claim @estimate.is_finite()
  claim @replicates.size >= 2 and every replicate in @replicates { replicate.is_finite() }

// Evaluates the statistic once on the original records, and once on each of `replicates` resamples.
// Those are the ones that as many calls of `draw` would return.
pub fn Design.bootstrap<T: Copy, E>(
  self,
  statistic: fn([T]) -> F64 fails E,
  edit rng: random.Rng,
  replicates: Int = default_replicates,
  if_not_finite: IfNotFinite = :refuse,
) -> Bootstrap fails Problem | E {
  claim if succeeds { evaluate.calls.size == 1 + replicates }
  claim if succeeds { result.replicates.size + result.skipped == replicates }
  claim if succeeds and if_not_finite == :refuse { result.skipped == 0 }
  claim before evaluate<T>(_, sample) { identical(sample, @records) or @is_resample(sample) }
  claim if succeeds { result.layout == @layout() }
  claim if succeeds { identical(result.estimate, statistic(@records)) }
  claim if succeeds {
    identical(
      result.replicates,
      @drawn_values(statistic, old rng, replicates).filter(value => value.is_finite()),
    )
  }

  // However the call ends, the generator has made one draw for each resample that was evaluated.
  claim identical(rng, @after_draws(old rng, evaluate.calls.size - 1))

  // If the statistic has no failure of its own, these are the only causes of a refusal.
  spec kept =
    @drawn_values(statistic, old rng, max(replicates, 0)).count(value => value.is_finite())
  claim if E is nothing {
    succeeds
      == (replicates >= 2
        and statistic(@records).is_finite()
        and kept >= 2
        and (kept == replicates or if_not_finite == :skip))
  }

  if replicates < 2 { fail Problem.too_few_replicates }
  estimate = @estimate(statistic)

  var values = List<F64>()
  for index in 0..replicates {
    invariant evaluate.calls.size == 1 + index and identical(rng, @after_draws(old rng, index))
    invariant identical(
      values,
      @drawn_values(statistic, old rng, index).filter(value => value.is_finite()),
    )

    value = evaluate(statistic, @draw(edit rng))
    if value.is_finite() {
      values.push(value)
    } else if if_not_finite == :refuse {
      fail Problem.replicate_not_finite(index)
    }
  }

  if values.size < 2 { fail Problem.too_few_replicates }
  bessel_correction = F64(values.size) / F64(values.size - 1)
  Bootstrap {
    estimate,
    skipped: replicates - values.size,
    standard_error: moments.root_mean_square_deviation(values) * bessel_correction.sqrt(),
    bias: moments.mean_excess(values, estimate),
    replicates: values,
    layout: @layout(),
  }
}
