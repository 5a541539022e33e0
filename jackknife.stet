// The jackknife, which recomputes a statistic with each unit left out in turn.

part of resample

pub type Jackknife {
  // The statistic of the original records.
  pub readonly estimate: F64,
  // The statistic without each unit, in the order of the units.
  pub readonly replicates: List<F64>,
  pub readonly standard_error: F64,
  // How far the estimate tends to be above the truth, for a statistic that doesn't grow with the
  // number of records. It's wrong for a total, which subtracting it would nearly double. In
  // `:moving` blocks it also reflects that records near the ends are in fewer blocks, and it's only
  // rough where strata differ in size.
  pub readonly bias: F64,
  // BCa's measure of how fast the standard error changes with the true value. It's none if the
  // replicates all count as equal, or with strata, if each stratum's do.
  pub readonly acceleration: F64?,
  // Those of the t interval, which needn't be whole. With strata they're Welch's, and there are
  // none if each stratum's replicates count as equal.
  pub readonly degrees_of_freedom: F64?,
  layout: Layout,
}
  claim every replicate in @replicates { replicate.is_finite() }
  claim @acceleration is none or vary(@replicates)

pub Jackknife is Equal

// Evaluates the statistic once on the original records, and once without each unit. The results are
// unreliable for a statistic that isn't smooth, such as a median.
pub fn Design.jackknife<T: Copy, E>(self, statistic: fn([T]) -> F64 fails E) -> Jackknife
    fails Problem | E {
  claim if succeeds { evaluate.calls.size == 1 + @unit_count() }
  claim if succeeds { identical(result.estimate, statistic(@records)) }
  claim if succeeds {
    result.replicates.size == @unit_count() and result.layout == @layout()
  }

  claim if succeeds {
    every unit, replicate in result.replicates { identical(replicate, statistic(@without(unit))) }
  }

  claim if succeeds and @strata is some(strata) and result.acceleration is not none {
    strata.vary_within(result.replicates)
  }

  claim if succeeds {
    match @strata {
      none => result.degrees_of_freedom is some(degrees)
        and identical(degrees, @plain_units.effective_count(@records.size) - 1.0)
      some(strata) => (result.degrees_of_freedom is not none)
        == (vary(result.replicates) and strata.vary_within(result.replicates))
    }
  }

  // If the statistic has no failure of its own, these are the only causes of a refusal.
  claim if E is nothing {
    succeeds
      == (statistic(@records).is_finite()
        and every unit in 0..@unit_count() { statistic(@without(unit)).is_finite() })
  }

  estimate = @estimate(statistic)

  var replicates = List<F64>(), rest = @without(0)
  for unit in 0..@unit_count() {
    invariant evaluate.calls.size == 1 + unit and replicates.size == unit
    invariant identical(rest, @deleted_by_hand(max(unit - 1, 0)))
    invariant every done, replicate in replicates {
      identical(replicate, statistic(@without(done)))
    }

    if unit > 0 { @leave_out_next(unit, edit rest) }
    replicate = evaluate(statistic, rest)
    if not replicate.is_finite() { fail Problem.replicate_not_finite(unit) }
    replicates.push(replicate)
  }

  Summary { standard_error, bias, acceleration, degrees_of_freedom } = match @strata {
    none =>
      Summary.without_strata(replicates, estimate, @plain_units.effective_count(@records.size))
    some(strata) => Summary.with_strata(replicates, estimate, strata)
  }

  Jackknife {
    estimate,
    standard_error,
    bias,
    acceleration,
    degrees_of_freedom,
    replicates,
    layout: @layout(),
  }
}
