// Bootstraps and intervals of designs with strata.
import random
import resample { Bootstrap, Design }
import ./examples { arm_difference, hospital_trial }
import ./helpers { difference, fingerprint, mean, numbered }
import ./results { ends, outcome_of }
import ./studies { Study }

test "a trial with five hospitals in each arm needs its arms as strata" {
  plain = hospital_trial()
  var rng = random.new(2027)
  expect plain.bootstrap(arm_difference, edit rng) fails :replicate_not_finite(324)

  design = plain.within_strata(patient => patient.arm())
  rng = random.new(2027)
  bootstrap = design.bootstrap(arm_difference, edit rng)
  jackknife = design.jackknife(arm_difference)
  expect bootstrap.estimate.to_fixed(4) == "7.8406"
  expect bootstrap.standard_error.to_fixed(4) == "15.8908"
  expect jackknife.standard_error.to_fixed(4) == "17.3178"
  expect ends(bootstrap.percentile_interval(), 4) == "-22.8693 to 39.6726"
  expect ends(bootstrap.bias_corrected_interval(), 4) == "-23.2934 to 39.4653"
  expect ends(bootstrap.bca_interval(jackknife), 4) == "-22.8587 to 39.7008"
}

test "without strata, that trial has to skip the resamples that lack an arm" {
  design = hospital_trial()
  var rng = random.new(2027)
  bootstrap = design.bootstrap(arm_difference, edit rng, if_not_finite: :skip)
  jackknife = design.jackknife(arm_difference)
  expect bootstrap.skipped == 24 and bootstrap.standard_error.to_fixed(5) == "17.19794"
  expect ends(bootstrap.percentile_interval(), 5) == "-24.92552 to 42.45479"
  expect ends(bootstrap.bca_interval(jackknife), 5) == "-23.84689 to 43.86017"
}

fn gap(records: [F64]) -> F64 { difference(records, 10.0) }

test "BCa needs the bootstrap's strata, whatever they're called" {
  plain = resample.singly([1.0, 2.0, 6.0, 10.0, 14.0, 15.0, 21.0])
  design = plain.within_strata(record => if record < 10.0 { "A" } else { "B" })
  var rng = random.new(2027)
  bootstrap = design.bootstrap(gap, edit rng)
  expect ends(bootstrap.bca_interval(design.jackknife(gap)), 4) == "7.6667 to 16.5833"

  renamed = plain.within_strata(record => if record < 10.0 { 9 } else { 4 })
  expect ends(bootstrap.bca_interval(renamed.jackknife(gap)), 4) == "7.6667 to 16.5833"

  other = each(plain, plain.within_strata(record => record <= 10.0))
  expect bootstrap.bca_interval(other.jackknife(gap)) fails :mismatched_jackknife
}

// A bootstrap's results and the generator's next number, as bits.
fn bootstrap_bits(design: Design<Int>, seed: u64) -> (Bootstrap, List<u64>) {
  var rng = random.new(seed)
  bootstrap = design.bootstrap(fingerprint, edit rng, replicates: 99)
  values = bootstrap.replicates
    + [bootstrap.estimate, bootstrap.standard_error, bootstrap.bias, rng.float()]
  (bootstrap, values.map(value => value.bits()))
}

test "one stratum gives exactly what no strata give" (start: Study, seed: u64) {
  study = start.padded()
  plain = study.plain(study.records())
  in_one = plain.within_strata(_ => "everyone")
  plain_jackknife = plain.jackknife(fingerprint)
  jackknife = in_one.jackknife(fingerprint)
  expect jackknife == plain_jackknife

  (plain_bootstrap, plain_bits) = bootstrap_bits(plain, seed)
  (bootstrap, bits) = bootstrap_bits(in_one, seed)
  expect bits == plain_bits

  expected = outcome_of(() => plain_bootstrap.bca_interval(plain_jackknife, 0.5))
  expect outcome_of(() => bootstrap.bca_interval(plain_jackknife, 0.5)) == expected
  expect outcome_of(() => plain_bootstrap.bca_interval(jackknife, 0.5)) == expected
}

test "a fixed mix of fast and slow requests adds nothing to the standard error" {
  latencies = numbered(200).map(at => F64(at % 2) + if at < 180 { 10.0 } else { 500.0 })
  design = resample.singly(latencies).within_strata(latency => latency > 100.0)

  // Each request is half a millisecond from the mean of its kind.
  var rng = random.new(1)
  bootstrap = design.bootstrap(mean, edit rng, replicates: 2000)
  expect bootstrap.standard_error.is_near(0.5 / (200.0).sqrt(), 0.002)
}
