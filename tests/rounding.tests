// Replicates are compared exactly, so README.md says to round a statistic that has few values.
import random
import resample { Design, Interval }
import ./helpers { mean }

fn bca<T: Copy>(design: Design<T>, statistic: fn([T]) -> F64, seed: u64) -> Interval {
  var rng = random.new(seed)
  design.bootstrap(statistic, edit rng, 500).bca_interval(design.jackknife(statistic), 0.8)
}

// Of 30 patients, 10 are well before a treatment and 13 after it.
test "once it's rounded, a change in a share gets one interval however it's worked out" (
  seed: u64,
) {
  before = List.filled_by(30, patient => if patient < 10 { 1.0 } else { 0.0 })
  after = List.filled_by(30, patient => if 1 <= patient < 14 { 1.0 } else { 0.0 })
  design = resample.in_pairs(before, after)

  expect bca(design, pairs => change_of_means(pairs).round_to(9), seed)
    == bca(design, pairs => mean_of_changes(pairs).round_to(9), seed)
}

fn change_of_means(pairs: [(F64, F64)]) -> F64 {
  mean(pairs.map(((_, after)) => after)) - mean(pairs.map(((before, _)) => before))
}

fn mean_of_changes(pairs: [(F64, F64)]) -> F64 {
  mean(pairs.map(((before, after)) => after - before))
}

test "once it's rounded, the mean of constant records in uneven units gives no interval" (
  seed: u64,
) {
  design = resample.in_blocks(List.filled(55, 36.6), 10, :disjoint)
  expect bca(design, sample => mean(sample).round_to(9), seed) fails :no_variation
}
