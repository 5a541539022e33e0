// The jackknife, which recomputes a statistic with each unit left out in turn.

part of resample

pub type Jackknife {
  // The statistic of the original records.
  pub readonly estimate: F64,
  // The statistic without each unit, in the order of the units.
  pub readonly replicates: List<F64>,
  pub readonly standard_error: F64,
  // How far the estimate tends to be above the truth. Subtract it to correct the estimate, unless
  // the blocks are `:moving`. It then also reflects that records near the ends are in fewer blocks.
  // It's only rough where strata differ in size.
  pub readonly bias: F64,
  // BCa's measure of how fast the standard error changes with the true value. It's none if the
  // replicates all count as equal, or with strata, if each stratum's do.
  pub readonly acceleration: F64?,
  // Those of the t interval, which needn't be whole. With strata they're Welch's, and there are
  // none if each stratum's replicates count as equal.
  pub readonly degrees_of_freedom: F64?,
  layout: Layout,
}
  claim every replicate in @replicates { replicate.is_finite() }
  claim @acceleration is none or vary(@replicates)

pub Jackknife is Equal

// Evaluates the statistic once on the original records, and once without each unit. The results are
// unreliable for a statistic that isn't smooth, such as a median.
pub fn Design.jackknife<T: Copy, E>(self, statistic: fn([T]) -> F64 fails E) -> Jackknife
    fails Problem | E {
  claim if succeeds { evaluate.calls.size == 1 + @unit_count() }
  claim if succeeds { identical(result.estimate, statistic(@records)) }
  claim if succeeds {
    result.replicates.size == @unit_count() and result.layout == @layout()
  }

  claim if succeeds {
    every unit, replicate in result.replicates { identical(replicate, statistic(@without(unit))) }
  }

  claim if succeeds and @strata is some(strata) and result.acceleration is not none {
    strata.vary_within(result.replicates)
  }

  claim if succeeds {
    match @strata {
      none => result.degrees_of_freedom is some(degrees)
        and identical(degrees, @units.effective_count(@records.size) - 1.0)
      some(strata) => (result.degrees_of_freedom is not none)
        == (vary(result.replicates) and strata.vary_within(result.replicates))
    }
  }

  // If the statistic has no failure of its own, these are the only causes of a refusal.
  claim if E is nothing {
    succeeds
      == (statistic(@records).is_finite()
        and every unit in 0..@unit_count() { statistic(@without(unit)).is_finite() })
  }

  estimate = @estimate(statistic)

  var replicates = List<F64>(), rest = @without(0)
  for unit in 0..@unit_count() {
    invariant evaluate.calls.size == 1 + unit and replicates.size == unit
    invariant identical(rest, @deleted_by_hand(max(unit - 1, 0)))
    invariant every done, replicate in replicates {
      identical(replicate, statistic(@without(done)))
    }

    if unit > 0 { @leave_out_next(unit, edit rest) }
    replicate = evaluate(statistic, rest)
    if not replicate.is_finite() { fail Problem.replicate_not_finite(unit) }
    replicates.push(replicate)
  }

  Summary { standard_error, bias, acceleration, degrees_of_freedom } = match @strata {
    none => Summary.of(replicates, estimate, @units.effective_count(@records.size))
    some(strata) => Summary.within(strata, replicates, estimate)
  }

  Jackknife {
    estimate,
    standard_error,
    bias,
    acceleration,
    degrees_of_freedom,
    replicates,
    layout: @layout(),
  }
}

type Summary { standard_error: F64, bias: F64, acceleration: F64?, degrees_of_freedom: F64? }

fn Summary.of(replicates: [F64], estimate: F64, units: F64) -> Summary {
  // The replicates share most of their records, so they vary far less than new samples would.
  inflation = units - 1.0

  // Skewness has no scale, so that of mere rounding errors would be as large as a real one.
  skewness = if ties.are_all_tied(replicates) { none } else { moments.skewness(replicates) }
  Summary {
    standard_error: moments.root_mean_square_deviation(replicates) * inflation.sqrt(),
    bias: moments.mean_excess(replicates, estimate) * inflation,
    acceleration: skewness.map(skew => -skew / (6.0 * units.sqrt())),
    degrees_of_freedom: inflation,
  }
}

// Each stratum's replicates are measured from their own mean, since no resample trades one
// stratum's units for another's. For one stratum these would be the formulas above, but for
// rounding.
fn Summary.within<T: Copy>(strata: Strata<T>, replicates: [F64], estimate: F64) -> Summary {
  require replicates.size == strata.first_unit(strata.list.size)
  claim result.acceleration is none or (vary(replicates) and strata.vary_within(replicates))
  claim (result.degrees_of_freedom is not none)
    == (vary(replicates) and strata.vary_within(replicates))

  groups = List.filled_by(
    strata.list.size,
    number => replicates[strata.first_unit(number)..strata.ends[number]],
  )
  prove every number, end in strata.ends {
    0 <= strata.first_unit_spec(number) <= end <= replicates.size
      and identical(groups[number], replicates[strata.first_unit_spec(number)..end])
  }

  (central, exponent) = moments.of_groups(groups)
  counts = strata.list.map(stratum => stratum.units.effective_count(stratum.records.size))

  var inflation = math.ExactSum.new(), variance = math.ExactSum.new()
  var squares = math.ExactSum.new(), cubes = math.ExactSum.new(), welch_divisor = 0.0
  for number, k in counts {
    inflation.add(k - 1.0)
    variance.add_product(k - 1.0, central[number].square)
    squares.add_product((k - 1.0).powi(2) / k, central[number].square)
    cubes.add_product((k - 1.0).powi(3) / k.powi(2), central[number].cube)
    welch_divisor += (k - 1.0) * central[number].square.powi(2)  // It's w² / (k - 1).
  }

  // The first test implies the second, and is only here because that isn't proved of floats.
  is_flat = ties.are_all_tied(replicates) or groups.all(group => ties.are_all_tied(group))
  prove is_flat or any number in 0..groups.size { vary(groups[number]) }
  scaled_variance = variance.value()
  Summary {
    standard_error: scaled_variance.sqrt().ldexp(exponent),
    // A stratum counts by its k. In moving blocks, its share of the replicates is another number.
    bias: moments.weighted_excess(groups, counts, estimate) * inflation.value(),
    acceleration: if is_flat { none } else { -cubes.value() / (6.0 * squares.value().pow(1.5)) },
    degrees_of_freedom: if is_flat { none } else { scaled_variance.powi(2) / welch_divisor },
  }
}
