// The jackknife's formulas for designs with strata.
import random
import resample { BlockKind, Design }
import ./examples { series_difference, series_in_blocks }
import ./helpers { difference, fingerprint, mean, numbered, split_means }
import ./results { acceleration_of, degrees_of }
import ./scripted { jackknife_of, jackknife_of_strata }
import ./studies { Length, Scheme, Study }

fn seven_records() -> Design<F64> {
  resample.singly([10.0, 1.0, 14.0, 2.0, 6.0, 15.0, 21.0]).within_strata(record => record >= 10.0)
}

test "a difference of means gets its textbook standard error, and no bias" {
  var evaluations = 0
  jackknife = seven_records().jackknife(sample => {
    evaluations += 1
    difference(sample, 10.0)
  })

  expect evaluations == 8 and jackknife.estimate == 12.0 and jackknife.replicates.size == 7
  for unit, expected in [41.0 / 3.0, 37.0 / 3.0, 12.0, 10.0, 11.0, 11.5, 13.5] {
    expect jackknife.replicates[unit].is_near(expected, 1e-14)
  }

  expect jackknife.standard_error.is_near((7.5).sqrt(), 1e-14)
  expect jackknife.bias.is_near(0.0, 1e-14)
  expect acceleration_of(jackknife).to_fixed(6) == "0.009740"
}

test "the standard error scales with the statistic, and the acceleration stays" {
  scale = each(1e200, 1e-200)
  jackknife = seven_records().jackknife(sample => difference(sample, 10.0) * scale)
  expect (jackknife.standard_error / scale).is_near((7.5).sqrt(), 1e-14)
  expect acceleration_of(jackknife).to_fixed(6) == "0.009740"
}

test "a ratio of means has a bias" {
  jackknife = seven_records().jackknife(sample => {
    (a, b) = split_means(sample, 10.0)
    b / a
  })

  expect jackknife.estimate == 5.0
  expect jackknife.standard_error.to_fixed(6) == "4.071197"
  expect jackknife.bias.to_fixed(6) == "2.168367"
  expect acceleration_of(jackknife).to_fixed(6) == "-0.062165"
}

test "a difference of means in each kind of block" {
  (kind, standard_error, acceleration) = each(
    (BlockKind.circular, "2.380476", "-0.012852"),
    (BlockKind.moving, "2.424556", "-0.011743"),
    (BlockKind.disjoint, "2.609788", "-0.003838"),
  )

  jackknife = series_in_blocks(2, kind).jackknife(series_difference)
  expect jackknife.standard_error.to_fixed(6) == standard_error
  expect acceleration_of(jackknife).to_fixed(6) == acceleration
}

test "a mean of many fast requests and a few slow ones has little bias in any kind of block" {
  (kind, standard_error, bias) = each(
    (BlockKind.moving, "0.02103", -0.00482),
    (BlockKind.circular, "0.02288", 0.0),
    (BlockKind.disjoint, "1.66003", 0.05392),
  )

  latencies = List.filled_by(200, i => F64(if i < 180 { 10 + i % 3 } else { 500 + i % 7 }))
  design = resample.in_blocks(latencies, 7, kind).within_strata(latency => latency > 100.0)
  jackknife = design.jackknife(mean)
  expect jackknife.standard_error.to_fixed(5) == standard_error
  expect jackknife.bias.round_to(5) == bias
}

test "a mean of constant strata has no bias in moving blocks" {
  records = List.filled(8, 1.0) + List.filled(4, 13.0)
  design = resample.in_blocks(records, 2, :moving).within_strata(record => record > 1.0)
  expect design.jackknife(mean).bias.is_near(0.0, 1e-14)
}

// If units are all of one size, every resample has the same mix of strata. Their levels then only
// add a constant to the mean, which can't bias it.
test "how far apart the strata are makes no difference to a mean's bias" (
  start: Study,
  length: Length,
  levels: [i16; 3],
) {
  scheme = each(Scheme.singly, :blocks(length, :circular), :blocks(length, :moving))
  study = Study { ..start, scheme }.padded()
  design = study.design()
  together = design.jackknife(sample => mean(sample.map(record => F64(record))))
  apart = design.jackknife(sample => {
    mean(sample.map(record => F64(record + levels[Int(study.arm(record))])))
  })

  expect apart.bias.is_near(together.bias, 1e-8)
}

test "the results are the formulas worked by hand" (start: Study) {
  study = start.padded()
  jackknife = study.design().jackknife(sample => fingerprint(sample) / 1e9)

  var done = 0, inflation = 0.0, variance = 0.0, squares = 0.0, cubes = 0.0, divisor = 0.0
  var units = 0.0, excess = 0.0
  for alone in study.separate_designs() {
    k = match study.scheme {
      :blocks(length, :circular | :moving) => F64(alone.records.size) / F64(length)
      else => F64(alone.unit_count())
    }

    own = jackknife.replicates[done..done + alone.unit_count()]
    v = mean(own.map(replicate => (replicate - mean(own)).powi(2)))
    t = mean(own.map(replicate => (replicate - mean(own)).powi(3)))
    done += own.size
    inflation += k - 1.0
    units += k
    excess += k * (mean(own) - jackknife.estimate)
    variance += (k - 1.0) * v
    squares += (k - 1.0).powi(2) * v / k
    cubes += (k - 1.0).powi(3) * t / (k * k)
    divisor += ((k - 1.0) * v).powi(2) / (k - 1.0)
  }

  expect jackknife.standard_error.is_near(variance.sqrt(), 1e-12)
  expect jackknife.bias.is_near(inflation * excess / units, 1e-11)
  expect acceleration_of(jackknife).is_near(-cubes / (6.0 * squares.pow(1.5)), 1e-12)
  expect degrees_of(jackknife).is_near(variance.powi(2) / divisor, 1e-10)

  // Except in moving blocks, every replicate counts equally in the bias.
  if study.scheme is not :blocks(_, :moving) {
    pooled_excess = mean(jackknife.replicates) - jackknife.estimate
    expect jackknife.bias.is_near(inflation * pooled_excess, 1e-11)
  }
}

test "records that only differ between strata have no error and no acceleration" {
  design = resample.singly([1.0, 1.0, 1.0, 5.0, 5.0]).within_strata(record => record > 1.0)
  jackknife = design.jackknife(mean)
  expect jackknife.replicates == [3.0, 3.0, 3.0, 2.0, 2.0]
  expect jackknife.standard_error == 0.0 and jackknife.bias.is_near(0.0, 1e-14)
  expect jackknife.acceleration is none

  var rng = random.new(2027)
  bootstrap = design.bootstrap(mean, edit rng)
  expect bootstrap.percentile_interval() fails :no_variation
  expect bootstrap.bias_corrected_interval() fails :no_variation
  expect bootstrap.bca_interval(jackknife) fails :no_variation
}

test "there's an acceleration unless each stratum's replicates count as equal" {
  (near, far) = (1.0 + 0.9e-12, 1.0 + 1.1e-12)
  expect jackknife_of_strata(2.0, [1.0, 1.0, near], [4.0, 4.0 * near]).acceleration is none
  expect jackknife_of_strata(2.0, [1.0, 1.0, far], [4.0, 4.0 * near]).acceleration is not none
  expect jackknife_of_strata(2.0, [1.0, 1.0, near], [4.0, 4.0 * far]).acceleration is not none
}

test "there are degrees of freedom unless each stratum's replicates count as equal" {
  (near, far) = (1.0 + 0.9e-12, 1.0 + 1.1e-12)
  expect jackknife_of_strata(2.0, [1.0, 1.0, 1.0], [4.0, 4.0]).degrees_of_freedom is none
  expect jackknife_of_strata(2.0, [1.0, 1.0, near], [4.0, 4.0 * near]).degrees_of_freedom is none
  expect degrees_of(jackknife_of_strata(2.0, [1.0, 1.0, far], [4.0, 4.0])).is_near(2.0, 1e-14)
  expect degrees_of(jackknife_of_strata(2.0, [1.0, 1.0, 1.0], [4.0, 4.0 * far])).is_near(1.0, 1e-14)
}

test "a stratum of huge equal replicates doesn't hide how another's tiny ones vary" {
  tiny = [1e-300, 2e-300, 6e-300]
  alone = jackknife_of(0.0, tiny)

  jackknife = each(
    jackknife_of_strata(0.0, [1e300, 1e300], tiny),
    jackknife_of_strata(0.0, tiny, [1e300, 1e300]),
  )
  expect (jackknife.standard_error / alone.standard_error).is_near(1.0, 1e-14)
  expect acceleration_of(jackknife).is_near(acceleration_of(alone), 1e-14)
  expect degrees_of(jackknife).is_near(2.0, 1e-14)
}

test "the bias keeps its digits beside a large estimate, or large excesses that cancel" {
  expect jackknife_of_strata(4e15, [4e15, 4e15 + 0.5], [4e15, 4e15]).bias == 0.25
  expect jackknife_of_strata(0.0, [1e300, 1.0], [-1e300, 1.0]).bias == 1.0
}

test "finite replicates of any size never give a NaN" (estimate: F64, a: List<F64>, b: List<F64>) {
  (first, second) = (a.filter(value => value.is_finite()), b.filter(value => value.is_finite()))
  if not estimate.is_finite() or first.size < 2 or second.size < 2 { return }

  jackknife = jackknife_of_strata(estimate, first, second)
  expect jackknife.standard_error >= 0.0 and not jackknife.bias.is_nan()
  if jackknife.acceleration is some(acceleration) { expect acceleration.abs() <= 1.0 / 6.0 }

  // Welch's degrees of freedom are between the smallest stratum's and the total of them all.
  if jackknife.degrees_of_freedom is some(degrees) {
    expect F64(min(first.size, second.size) - 1) - 1e-9 <= degrees
    expect degrees <= F64(first.size + second.size - 2) + 1e-9
  }
}

test "the largest and the smallest replicates keep their acceleration and degrees of freedom" {
  size = each(F64.max_value(), (1.0).ldexp(-1074))
  jackknife = jackknife_of_strata(0.0, [size, -size, -size], [0.0, 0.0, 0.0, size])
  ordinary = jackknife_of_strata(0.0, [1.0, -1.0, -1.0], [0.0, 0.0, 0.0, 1.0])
  expect acceleration_of(jackknife).is_near(acceleration_of(ordinary), 1e-14)
  expect degrees_of(jackknife).is_near(degrees_of(ordinary), 1e-14)
}

test "a replicate that isn't finite is reported by its unit's number, and not by a position" {
  design = resample.singly(numbered(4)).within_strata(record => record % 2)
  expect design.jackknife(sample => if sample.has(1) {
    1.0
  } else {
    F64.nan()
  }) fails :replicate_not_finite(2)
}
