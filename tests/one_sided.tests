// Bootstraps whose replicates are all on one side of the estimate.
import random
import resample { Bootstrap, Interval }
import ./helpers { mean, numbered }
import ./scripted { bootstrap_of }

// A resample has its records stratum by stratum, so its last 50 are all from the second.
test "a statistic that picks records by position gets no interval far from its estimate" {
  records = List.filled_by(100, i => F64(10 * (i % 2) + i % 7))
  design = resample.in_blocks(records, 5).within_strata(record => record < 10.0)
  var rng = random.new(2027)
  bootstrap = design.bootstrap(sample => mean(sample.last_items(50)), edit rng)

  expect bootstrap.estimate == 7.96 and bootstrap.replicates.size == 10_000
  expect bootstrap.standard_error.to_fixed(5) == "0.15276"
  expect bootstrap.bias.to_fixed(5) == "4.99907"
  expect bootstrap.bias_corrected_interval() fails :one_sided
  expect bootstrap.percentile_interval() fails :one_sided
}

fn count_of_different_values(replicates: Int) -> Bootstrap {
  var rng = random.new(2027)
  resample.singly(numbered(30)).bootstrap(sample => F64(Set.of(sample).size), edit rng, replicates)
}

test "a count of different values, which every resample lowers, gets no interval" {
  bootstrap = count_of_different_values(10_000)
  expect bootstrap.estimate == 30.0
  expect bootstrap.percentile_interval() fails :one_sided
}

test "a percentile interval's other refusals come first" {
  bootstrap = count_of_different_values(10)
  expect bootstrap.percentile_interval() fails :too_few_replicates
  expect bootstrap.percentile_interval(95.0) fails :confidence_out_of_range
  expect bootstrap_of(0.0, [1.0; 99]).percentile_interval() fails :no_variation
}

test "a maximum, which some replicates equal and none is above, still gets an interval" {
  var rng = random.new(2027)
  bootstrap = resample.singly([2.0, 4.0, 4.0, 5.0, 10.0])
    .bootstrap(sample => sample.max() else F64.nan(), edit rng)
  expect bootstrap.percentile_interval() == Interval { low: 4.0, high: 10.0 }
}
