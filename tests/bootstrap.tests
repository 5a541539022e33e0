import random
import resample { IfNotFinite, Problem }
import ./helpers { Script, fingerprint, mean, numbered, plug_in_variance, spatial_scores }
import ./scripted { bootstrap_of }

test "each record of a resample is picked by the next random number" (seed: u64) {
  records = numbered(each(2, 3, 10))
  var rng = random.new(seed), by_hand = random.new(seed)
  bootstrap = resample.singly(records).bootstrap(fingerprint, edit rng, replicates: 5)

  expect bootstrap.estimate == fingerprint(records)
  expect bootstrap.replicates
    == List.filled_by(5, _ => fingerprint(records.map(_ => by_hand.below(records.size))))
  expect rng.next() == by_hand.next()
}

test "the standard error and the bias summarize the replicates" (seed: u64) {
  var rng = random.new(seed)
  bootstrap = resample.singly(spatial_scores).bootstrap(plug_in_variance, edit rng, replicates: 4)
  sample_variance = plug_in_variance(bootstrap.replicates) * 4.0 / 3.0
  expect bootstrap.standard_error.is_near(sample_variance.sqrt(), 1e-10)
  expect bootstrap.bias.is_near(mean(bootstrap.replicates) - bootstrap.estimate, 1e-10)
}

test "the standard error of a mean is close to its exact bootstrap value" {
  var rng = random.new(1)
  bootstrap = resample.singly(spatial_scores).bootstrap(mean, edit rng)
  expect bootstrap.replicates.size == 10_000
  expect bootstrap.standard_error.is_near((plug_in_variance(spatial_scores) / 26.0).sqrt(), 0.06)
}

test "the bootstrap evaluates the statistic once for each replicate, and once for the estimate" {
  var rng = random.new(1), evaluations = 0
  _ = resample.singly(spatial_scores).bootstrap(sample => {
    evaluations += 1
    mean(sample)
  }, edit rng, replicates: 50)

  expect evaluations == 51
}

test "constant records have a standard error of exactly 0" {
  var rng = random.new(1)
  bootstrap = resample.singly([0.1, 0.1, 0.1]).bootstrap(mean, edit rng, replicates: 7)
  expect bootstrap.standard_error == 0.0 and bootstrap.bias == 0.0
}

test "fewer than two replicates are refused" {
  var rng = random.new(1)
  expect resample.singly(spatial_scores)
    .bootstrap(mean, edit rng, replicates: each(-1, 0, 1)) fails :too_few_replicates
}

test "a statistic that isn't finite is reported, with the index of its resample" {
  design = resample.singly(spatial_scores)
  bad = each(F64.nan(), F64.infinity(), -F64.infinity())
  var rng = random.new(1), evaluations = 0
  expect design.bootstrap(_ => bad, edit rng) fails :estimate_not_finite
  expect design.bootstrap(_ => {
    evaluations += 1
    if evaluations == 5 { bad } else { 1.0 }
  }, edit rng) fails :replicate_not_finite(3)
}

data NoOnes {}

test "a statistic's own failure reaches the caller of the bootstrap" {
  var rng = random.new(1)
  design = resample.singly([1, 2])
  expect design.bootstrap(
    sample => if sample.has(1) { 1.0 } else { fail NoOnes {} },
    edit rng,
  ) fails NoOnes {}
}

test "resamples that aren't finite can be skipped, and are counted and not replaced" {
  bootstrap = bootstrap_of(1.0, [1.0, F64.nan(), 3.0, F64.infinity(), 5.0], :skip)
  expect bootstrap.replicates == [1.0, 3.0, 5.0] and bootstrap.skipped == 2
  expect bootstrap.standard_error.is_near(2.0, 1e-14) and bootstrap.bias.is_near(2.0, 1e-14)
}

test "skipping still has to leave two replicates" {
  expect bootstrap_of(1.0, [F64.nan(), 3.0, F64.nan()], :skip) fails :too_few_replicates
}

// How a bootstrap of two records ends, if its statistic gives these values and then fails.
fn outcome(values: [F64], edit rng: random.Rng, replicates: Int, rule: IfNotFinite) -> Text {
  var script = Script.new(values[0], values[1..]), evaluations = 0
  _ = resample.singly([1, 2]).bootstrap(_ => {
    evaluations += 1
    if evaluations > values.size { fail NoOnes {} }
    script.next()
  }, edit rng, replicates, rule) catch e {
    return match e {
      Problem(problem) => "{problem}"
      NoOnes(_) => "its own failure"
    }
  }

  "success"
}

test "the generator is left after the last draw, however the bootstrap ends" (seed: u64) {
  nan = F64.nan()
  (values, replicates, rule, ending, draws) = each(
    ([1.0, 1.0, 2.0, 3.0].list(), 3, IfNotFinite.refuse, "success", 3),
    ([1.0, nan, 2.0, nan, nan, 3.0, nan].list(), 6, IfNotFinite.skip, "success", 6),
    ([1.0, 1.0, nan].list(), 9, IfNotFinite.refuse, "{Problem.replicate_not_finite(1)}", 2),
    ([1.0, nan, 2.0, nan].list(), 3, IfNotFinite.skip, "{Problem.too_few_replicates}", 3),
    ([1.0, nan, 2.0].list(), 9, IfNotFinite.skip, "its own failure", 3),
    ([1.0].list(), 9, IfNotFinite.refuse, "its own failure", 1),
    ([nan].list(), 9, IfNotFinite.skip, "{Problem.estimate_not_finite}", 0),
    ([1.0].list(), 1, IfNotFinite.refuse, "{Problem.too_few_replicates}", 0),
  )

  var rng = random.new(seed), by_hand = random.new(seed)
  expect outcome(values, edit rng, replicates, rule) == ending
  for _ in 0..2 * draws { _ = by_hand.below(2) }
  expect rng.next() == by_hand.next()
}

test "skipping a resample doesn't change the ones after it" (seed: u64) {
  design = resample.singly(numbered(6))
  var rng = random.new(seed), same = random.new(seed)
  all = design.bootstrap(fingerprint, edit same, replicates: 100)
  odd = design.bootstrap(
    sample => {
      value = fingerprint(sample)
      if is_odd(value) or sample == design.records { value } else { F64.nan() }
    },
    edit rng,
    replicates: 100,
    if_not_finite: :skip,
  )

  expect odd.replicates == all.replicates.filter(value => is_odd(value) or value == all.estimate)
  expect odd.skipped > 0
}

fn is_odd(value: F64) -> Bool { value.floor_mod(2.0) == 1.0 }
