// Real statistics whose rounding errors could hide a tie, or pass for variation.
import random
import resample { Design }
import ./helpers { mean, spatial_scores }
import ./results { bca, has_ends }

// Of 30 patients, 10 are well before a treatment and 13 after it.
fn treatment_study() -> Design<(F64, F64)> {
  before = List.filled_by(30, patient => if patient < 10 { 1.0 } else { 0.0 })
  after = List.filled_by(30, patient => if 1 <= patient < 14 { 1.0 } else { 0.0 })
  resample.in_pairs(before, after)
}

test "a change in a share gets the right interval however it's worked out" {
  (seed, bc_high) = each((u64(1), 8.0 / 30.0), (u64(2027), 7.0 / 30.0))
  is_by_patient = each(true, false)
  design = treatment_study()
  var rng = random.new(seed)
  bootstrap = design.bootstrap(pairs => change(pairs, is_by_patient), edit rng)
  jackknife = design.jackknife(pairs => change(pairs, is_by_patient))

  expect has_ends(bootstrap.bias_corrected_interval(0.95), -1.0 / 30.0, bc_high, 1e-12)
  expect has_ends(bootstrap.bca_interval(jackknife, 0.95), -1.0 / 30.0, 8.0 / 30.0, 1e-12)
}

test "once it's rounded, a change in a share gets one interval however it's worked out" (
  seed: u64,
) {
  design = treatment_study()
  expect bca(design, pairs => change_of_means(pairs).round_to(9), seed)
    == bca(design, pairs => mean_of_changes(pairs).round_to(9), seed)
}

fn change(pairs: [(F64, F64)], is_by_patient: Bool) -> F64 {
  if is_by_patient { mean_of_changes(pairs) } else { change_of_means(pairs) }
}

fn change_of_means(pairs: [(F64, F64)]) -> F64 {
  mean(pairs.map(((_, after)) => after)) - mean(pairs.map(((before, _)) => before))
}

fn mean_of_changes(pairs: [(F64, F64)]) -> F64 {
  mean(pairs.map(((before, after)) => after - before))
}

test "the mean of constant records in uneven units gives no interval" {
  expect_no_interval(resample.in_blocks(List.filled(55, 36.6), 10, :disjoint), mean)

  // Each cluster is named by its size.
  records = [3, 7, 12, 5, 9].flat_map(size => List.filled(size, (size, 0.1)))
  design = resample.by_cluster(records, ((cluster, _)) => cluster)
  expect_no_interval(design, sample => mean(sample.map(((_, value)) => value)))
}

fn expect_no_interval<T: Copy>(design: Design<T>, statistic: fn([T]) -> F64) {
  var rng = random.new(2027)
  bootstrap = design.bootstrap(statistic, edit rng)
  jackknife = design.jackknife(statistic)
  expect bootstrap.percentile_interval() fails :no_variation
  expect bootstrap.bias_corrected_interval() fails :no_variation
  expect bootstrap.bca_interval(jackknife) fails :no_variation
  expect jackknife.acceleration is none
}

// README.md gives these two limits of the rule, and what to do about each.
test "a statistic whose exact value is 0 has to be rounded by its user" {
  design = resample.in_blocks(List.filled(55, 36.6), 10, :disjoint)
  expect design.jackknife(sample => mean(sample) - 36.6).acceleration is not none
  expect_no_interval(design, sample => (mean(sample) - 36.6).round_to(9))
}

test "a statistic that really varies by less than 1e-12 needs its constant part taken off" {
  design = resample.singly(spatial_scores.map(score => score + 1e14))
  expect_no_interval(design, mean)
  expect bca(design, sample => mean(sample.map(value => value - 1e14)), seed: 1)
    == bca(resample.singly(spatial_scores), mean, seed: 1)
}
