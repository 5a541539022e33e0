// Repeats a study many times on data whose true mean is 0, and counts how often the results are
// right. This checks the methods themselves, where the other tests check their formulas.
import random
import resample { Design }
import ./examples { Patient, arm_difference }
import ./helpers { mean, split_means }

const studies = 300

// The share of the studies in which each kind of 90% interval held the truth. By chance alone, a
// share varies by about 0.02.
fn coverage(collect: fn(edit random.Rng) -> Design<F64>) -> List<F64> {
  var rng = random.new(1), hits = [0; 4]
  for _ in 0..studies {
    design = collect(edit rng)
    bootstrap = design.bootstrap(mean, edit rng, replicates: 1999)
    jackknife = design.jackknife(mean)
    hits[0] += Int(bootstrap.percentile_interval(0.9).contains(0.0))
    hits[1] += Int(bootstrap.bias_corrected_interval(0.9).contains(0.0))
    hits[2] += Int(bootstrap.bca_interval(jackknife, 0.9).contains(0.0))
    hits[3] += Int(jackknife.estimate.abs() <= 1.645 * jackknife.standard_error)
  }

  hits.map(count => F64(count) / F64(studies))
}

fn is_about_right(share: F64) -> Bool { 0.83 <= share <= 0.95 }
fn is_far_too_low(share: F64) -> Bool { share < 0.75 }

fn skewed_values(edit rng: random.Rng) -> List<F64> {
  List.filled_by(50, _ => -(1.0 - rng.float()).ln() - 1.0)
}

test "intervals for independent, skewed records cover about as often as they say" {
  expect coverage((edit rng) => resample.singly(skewed_values(edit rng))).all(is_about_right)
}

// There are 30 groups of 5 neighbors, and most of a value is its group's.
fn grouped_values(edit rng: random.Rng) -> List<F64> {
  effects = List.filled_by(30, _ => rng.normal())
  List.filled_by(150, position => effects[position / 5] + 0.5 * rng.normal())
}

test "grouped records need to be resampled in their groups" {
  expect coverage((edit rng) => resample.in_blocks(grouped_values(edit rng), 5, :disjoint))
    .all(is_about_right)
  expect coverage((edit rng) => resample.singly(grouped_values(edit rng))).all(is_far_too_low)
}

// Each value keeps half of the one before it.
fn correlated_series(edit rng: random.Rng) -> List<F64> {
  var value = rng.normal()
  List.filled_by(300, _ => {
    value = 0.5 * value + rng.normal()
    value
  })
}

test "intervals for a correlated series in blocks cover about as often as they say" {
  kind = each(resample.BlockKind.circular, :moving)
  expect coverage((edit rng) => resample.in_blocks(correlated_series(edit rng), 15, kind))
    .all(is_about_right)
}

test "a correlated series can't be resampled singly" {
  expect coverage((edit rng) => resample.singly(correlated_series(edit rng))).all(is_far_too_low)
}

test "in very long blocks, a t interval is too wide, and a percentile interval too narrow" {
  var rng = random.new(1), t_hits = 0, percentile_hits = 0
  for _ in 0..1000 {
    design = resample.in_blocks(List.filled_by(100, _ => rng.normal()), 33)
    bootstrap = design.bootstrap(mean, edit rng, replicates: 199)
    t_hits += Int(design.jackknife(mean).t_interval().contains(0.0))
    percentile_hits += Int(bootstrap.percentile_interval().contains(0.0))
  }

  // By chance alone, these vary by about 3 and 12.
  expect t_hits >= 980
  expect 770 <= percentile_hits <= 850
}

// Ten hospitals with one patient each, and the arms as strata. The arms don't really differ.
fn small_trial(edit rng: random.Rng) -> Design<Patient> {
  patients = List.filled_by(10, hospital => Patient { hospital, outcome: rng.normal() })
  resample.singly(patients).within_strata(patient => patient.arm())
}

test "with five units in each stratum, 95% intervals hold the truth about 89% of the time" {
  var rng = random.new(1), hits = 0
  for _ in 0..1000 {
    bootstrap = small_trial(edit rng).bootstrap(arm_difference, edit rng, replicates: 399)
    hits += Int(bootstrap.percentile_interval().contains(0.0))
  }

  // By chance alone, this varies by about 10.
  expect 860 <= hits <= 920
}

test "with five units, t intervals hold the truth about 95% of the time, and percentile ones 84%" {
  var rng = random.new(1), t_hits = 0, percentile_hits = 0
  for _ in 0..1000 {
    design = resample.singly(List.filled_by(5, _ => rng.normal()))
    bootstrap = design.bootstrap(mean, edit rng, replicates: 399)
    t_hits += Int(design.jackknife(mean).t_interval().contains(0.0))
    percentile_hits += Int(bootstrap.percentile_interval().contains(0.0))
  }

  // By chance alone, these vary by about 7 and 12.
  expect 930 <= t_hits <= 970
  expect 805 <= percentile_hits <= 875
}

test "with five units in each stratum, 95% t intervals hold the truth about 95% of the time" {
  var rng = random.new(1), hits = 0
  for _ in 0..1000 {
    hits += Int(small_trial(edit rng).jackknife(arm_difference).t_interval().contains(0.0))
  }

  expect 930 <= hits <= 975
}

// A record is its stratum and its value.
fn pooled_mean(records: [(Int, F64)]) -> F64 { mean(records.map(((_, value)) => value)) }

fn mean_of_strata(records: [(Int, F64)]) -> F64 {
  mean(records.chunks_by(((stratum, _)) => stratum).map(own => pooled_mean(own)))
}

// In strata of two, leaving a record out takes away half as much weight as the formula supposes.
test "the jackknife's error is too small for a statistic that pools small strata" {
  records = List.filled_by(200, at => (at / 2, F64(at % 2)))
  design = resample.singly(records).within_strata(((stratum, _)) => stratum)
  expect design.jackknife(mean_of_strata).standard_error.is_near(0.05, 1e-12)
  expect design.jackknife(pooled_mean).standard_error.is_near(0.05 * 100.0 / 199.0, 1e-12)
}

test "in 20 strata of two, a t interval only beats the percentile interval with fixed weights" {
  var rng = random.new(1), pooled_hits = 0, percentile_hits = 0, weighted_hits = 0
  for _ in 0..1000 {
    records = List.filled_by(40, at => (at / 2, rng.normal()))
    design = resample.singly(records).within_strata(((stratum, _)) => stratum)
    bootstrap = design.bootstrap(pooled_mean, edit rng, replicates: 199)
    percentile_hits += Int(bootstrap.percentile_interval().contains(0.0))
    pooled_hits += Int(design.jackknife(pooled_mean).t_interval().contains(0.0))
    weighted_hits += Int(design.jackknife(mean_of_strata).t_interval().contains(0.0))
  }

  // By chance alone, these vary by about 14, 12 and 7.
  expect 725 <= pooled_hits <= 795
  expect 800 <= percentile_hits <= 860
  expect 930 <= weighted_hits <= 985
}

test "a short last disjoint block lets the mix of strata vary, unless their weights are fixed" {
  // Blocks of 5 fit both strata exactly, and blocks of 7 fit neither.
  (length, kind, pooled_error) = each(
    (5, resample.BlockKind.disjoint, "0.03"),
    (7, resample.BlockKind.disjoint, "1.86"),
    (7, resample.BlockKind.circular, "0.02"),
  )

  records = List.filled_by(200, at => F64(if at < 180 { 10 + at % 3 } else { 500 + at % 7 }))
  design = resample.in_blocks(records, length, kind).within_strata(record => record < 100.0)
  var rng = random.new(2027)
  expect design.bootstrap(mean, edit rng).standard_error.to_fixed(2) == pooled_error

  weighted = design.bootstrap(sample => {
    (low, high) = split_means(sample, 100.0)
    0.9 * low + 0.1 * high
  }, edit rng, replicates: 1000)

  expect weighted.standard_error < 0.04
}
