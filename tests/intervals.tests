import random
import resample { Bootstrap, Interval }
import ./helpers { mean, median, plug_in_variance, spatial_scores }
import ./results { has_ends }
import ./scripted { bootstrap_of, jackknife_of }

// The numbers from 1 to count in a random order, so that each is its own rank.
fn ranks(count: Int) -> List<F64> {
  var rng = random.new(1), values = List.filled_by(count, index => F64(index + 1))
  rng.shuffle(edit values)
  values
}

test "the ends of a percentile interval are at the ranks (B + 1) p" {
  bootstrap = bootstrap_of(500.0, ranks(999))
  expect bootstrap.percentile_interval() == Interval { low: 25.0, high: 975.0 }
  expect bootstrap.percentile_interval(0.9) == Interval { low: 50.0, high: 950.0 }
}

test "an interval contains 0 if the replicate at its end's rank is 0" {
  var rng = random.new(140)
  relapses = List.filled(3, 1.0) + List.filled(6, 0.0)
  interval = resample.singly(relapses).bootstrap(mean, edit rng, 9999).percentile_interval()
  expect interval.low == 0.0 and interval.high.to_fixed(5) == "0.66667"
  expect interval.contains(0.0)
}

test "nor does an end fall just short of the replicate at its rank" {
  var rng = random.new(5)
  changes = List.filled(9, 1.0) + List.filled(2, -1.0) + List.filled(19, 0.0)
  expect resample.singly(changes).bootstrap(mean, edit rng, 999).percentile_interval(0.99)
    == Interval { low: 0.0, high: 0.5 }
}

test "every kind of interval has exactly the replicate at a whole rank" (seed: u64) {
  var rng = random.new(seed)
  half = rng.between(1, 1000)
  rank = rng.between(1, half)
  confidence = 1.0 - 2.0 * F64(rank) / F64(2 * half + 1)

  // One of the ends is 0, beside which even the smallest error shows.
  zero_rank = each(rank, 2 * half + 1 - rank)
  scale = (1.0 + rng.float()).ldexp(rng.between(-900, 900))
  replicates = ranks(2 * half).map(own => (own - F64(zero_rank)) * scale)
  in_order = replicates.sorted()
  expected = Interval { low: in_order[rank - 1], high: in_order[2 * half - rank] }

  // With no bias and no skew, BC and BCa have the same ranks.
  bootstrap = bootstrap_of(median(replicates), replicates)
  jackknife = jackknife_of(bootstrap.estimate, ranks(4))
  expect bootstrap.percentile_interval(confidence) == expected
  expect bootstrap.bias_corrected_interval(confidence) == expected
  expect bootstrap.bca_interval(jackknife, confidence) == expected
}

test "an end between two ranks is interpolated" {
  expect has_ends(
    bootstrap_of(30.0, [80.0, 10.0, 40.0, 20.0]).percentile_interval(0.5),
    12.5,
    70.0,
    1e-8,
  )
}

test "an interval needs enough replicates to reach its ends" {
  (confidence, needed) = each((0.5, 3), (0.9, 19), (0.95, 39), (0.99, 199))
  enough = bootstrap_of(2.0, ranks(needed))
  expect has_ends(enough.percentile_interval(confidence), 1.0, F64(needed), 1e-8)

  one_short = bootstrap_of(2.0, ranks(needed - 1))
  expect one_short.percentile_interval(confidence) fails :too_few_replicates
}

test "a confidence outside 0 to 1 is refused" {
  confidence = each(0.0, 1.0, 95.0, -0.5, F64.nan(), F64.infinity())
  bootstrap = bootstrap_of(50.0, ranks(99))
  expect bootstrap.percentile_interval(confidence) fails :confidence_out_of_range
  expect bootstrap.bias_corrected_interval(confidence) fails :confidence_out_of_range

  jackknife = jackknife_of(50.0, ranks(4))
  expect bootstrap.bca_interval(jackknife, confidence) fails :confidence_out_of_range
}

test "records that are all alike give no interval" {
  var rng = random.new(1)
  design = resample.singly(List.filled(30, 0.0))
  bootstrap = design.bootstrap(mean, edit rng, replicates: 99)
  expect bootstrap.percentile_interval() fails :no_variation
  expect bootstrap.bias_corrected_interval() fails :no_variation
  expect bootstrap.bca_interval(design.jackknife(mean)) fails :no_variation
}

test "only BCa has refusals that come before a confidence that's out of range" {
  var rng = random.new(2027)
  design = resample.singly([3.0, 3.0, 3.0])
  bootstrap = design.bootstrap(mean, edit rng)
  expect bootstrap.percentile_interval(95.0) fails :confidence_out_of_range
  expect bootstrap.bias_corrected_interval(95.0) fails :confidence_out_of_range
  expect bootstrap.bca_interval(design.jackknife(mean), 95.0) fails :no_variation

  of_square = design.jackknife(sample => mean(sample).powi(2))
  expect bootstrap.bca_interval(of_square, 95.0) fails :mismatched_jackknife
}

test "replicates that vary get an interval, even one of no width" {
  ratings = [(1.0, 5), (2.0, 10), (3.0, 20), (4.0, 10), (5.0, 5)].flat_map(
    ((rating, count)) => List.filled(count, rating)
  )

  var rng = random.new(2027)
  bootstrap = resample.singly(ratings).bootstrap(median, edit rng)
  expect bootstrap.percentile_interval(0.95) == Interval { low: 3.0, high: 3.0 }
  expect bootstrap.bias_corrected_interval(0.95) == Interval { low: 3.0, high: 3.0 }
}

test "percentile intervals are nested, and lie within the replicates" (values: List<F64>) {
  replicates = values.filter(value => value.is_finite()) + [-1.0, 0.0, 1.0]
  bootstrap = bootstrap_of(0.0, replicates)
  narrow = bootstrap.percentile_interval(0.2)
  wide = bootstrap.percentile_interval(0.5)
  expect wide.low <= narrow.low <= narrow.high <= wide.high
  expect replicates.any(value => value <= wide.low) and replicates.any(value => value >= wide.high)
}

test "an interval contains its ends" {
  interval = Interval { low: 1.0, high: 2.0 }
  expect [0.5, 1.0, 2.0, 2.5].map(value => interval.contains(value)) == [false, true, true, false]
}

// The expected ends are from Efron's formula, worked out by mpmath.
test "a bias-corrected interval moves toward the side where the estimate is" {
  above = bootstrap_of(600.5, ranks(999)).bias_corrected_interval(0.9)
  expect has_ends(above, 128.1772588826, 984.4056812924, 1e-8)

  tied_and_below = bootstrap_of(400.0, ranks(999)).bias_corrected_interval(0.9)
  expect has_ends(tied_and_below, 15.69607654617, 872.3648343671, 1e-8)
}

test "with no bias there's no correction, however many replicates tie with the estimate" {
  replicates = ranks(99).map(rank => if 20.0 < rank < 80.0 { 50.0 } else { rank })
  bootstrap = bootstrap_of(50.0, replicates)
  expect bootstrap.bias_corrected_interval(0.9) == bootstrap.percentile_interval(0.9)
}

test "a bias can't be corrected if every replicate is on one side" {
  expect bootstrap_of(each(0.0, 100.0), ranks(99)).bias_corrected_interval() fails :one_sided
}

test "a correction can't move an end beyond the replicates" {
  bootstrap = bootstrap_of(each(10.0, 90.0), ranks(99))
  expect bootstrap.bias_corrected_interval() fails :too_few_replicates
}

// The expected ends are from Efron's formula, worked out by mpmath.
test "a BCa interval also moves with the jackknife's skew" {
  jackknife = jackknife_of(600.5, [610.0, 605.0, 604.0, 580.0])
  interval = bootstrap_of(600.5, ranks(999)).bca_interval(jackknife, 0.9)
  expect has_ends(interval, 161.4927264314, 994.1319771491, 1e-8)
}

// The book's intervals are from 2,000 random replicates, so they're only good to a few units.
test "the spatial scores get the results in Efron and Tibshirani's chapter 14" {
  var rng = random.new(1)
  design = resample.singly(spatial_scores)
  jackknife = design.jackknife(plug_in_variance)
  expect jackknife.estimate.is_near(171.5, 0.05)
  expect jackknife.acceleration is some(acceleration) and acceleration.is_near(0.061, 0.0005)

  bootstrap = design.bootstrap(plug_in_variance, edit rng)
  percentile = bootstrap.percentile_interval(0.9)
  expect percentile.low.is_near(100.8, 6.0) and percentile.high.is_near(233.9, 6.0)
  bca = bootstrap.bca_interval(jackknife, 0.9)
  expect bca.low.is_near(115.8, 6.0) and bca.high.is_near(259.6, 6.0)
}

test "BCa refuses the jackknife of another statistic or design" {
  bootstrap = bootstrap_of(50.0, ranks(99))
  expect bootstrap.bca_interval(
    jackknife_of(each(49.0, 51.0), ranks(4))
  ) fails :mismatched_jackknife
  expect bootstrap.bca_interval(jackknife_of(50.0, ranks(each(3, 5)))) fails :mismatched_jackknife
}

// Ten slow requests in a row are one rare event to blocks of 20, but ten to single records.
test "BCa refuses the jackknife of another design that has as many units" {
  latencies = List.filled_by(200, at => if 60 <= at < 70 { 500.0 } else { F64(20 + at % 7) })
  var rng = random.new(1)
  bootstrap = resample.in_blocks(latencies, 20).bootstrap(mean, edit rng)

  other = each(resample.singly(latencies), resample.in_blocks(latencies, 2))
  expect bootstrap.bca_interval(other.jackknife(mean)) fails :mismatched_jackknife
}

test "BCa needs a jackknife that varies" {
  jackknife = jackknife_of(50.0, [50.0; 4])
  expect bootstrap_of(50.0, ranks(99)).bca_interval(jackknife) fails :flat_jackknife
}

test "BCa refuses a skew that would send an end to the opposite tail" {
  jackknife = jackknife_of(998.5, [999.0, 999.0, 999.0, 0.0])
  expect bootstrap_of(998.5, ranks(999)).bca_interval(jackknife, 1.0 - 1e-15) fails :too_skewed
}

// The acceleration is 0.0962 and z0 is 2.968, so the formula's divisor is 0 where z is 7.42. These
// confidences have a z of 7.13 and of 7.44.
test "BCa blames the skew only once its formula has no answer" {
  bootstrap = bootstrap_of(998.0, ranks(999))
  jackknife = jackknife_of(998.0, [999.0, 999.0, 999.0, 0.0])
  expect bootstrap.bca_interval(jackknife, 1.0 - 1e-12) fails :too_few_replicates
  expect bootstrap.bca_interval(jackknife, 1.0 - 1e-13) fails :too_skewed
}

test "each kind of interval is at 95% unless it's told otherwise" {
  bootstrap = bootstrap_of(550.5, ranks(999))
  jackknife = jackknife_of(550.5, [560.0, 555.0, 554.0, 530.0])
  expect bootstrap.percentile_interval() == bootstrap.percentile_interval(0.95)
  expect bootstrap.bias_corrected_interval() == bootstrap.bias_corrected_interval(0.95)
  expect bootstrap.bca_interval(jackknife) == bootstrap.bca_interval(jackknife, 0.95)
}

// Puts a NaN, for a bootstrap to skip, before each of the values.
fn with_nans(values: [F64]) -> List<F64> { values.flat_map(value => [F64.nan(), value].list()) }

// These are the ends that the tests above expect when nothing is skipped.
test "skipped resamples count neither in a rank nor in a bias correction" {
  bootstrap = bootstrap_of(600.5, with_nans(ranks(999)), :skip)
  jackknife = jackknife_of(600.5, [610.0, 605.0, 604.0, 580.0])
  expect bootstrap.skipped == 999
  expect has_ends(bootstrap.percentile_interval(0.9), 50.0, 950.0, 1e-8)
  expect has_ends(bootstrap.bias_corrected_interval(0.9), 128.1772588826, 984.4056812924, 1e-8)
  expect has_ends(bootstrap.bca_interval(jackknife, 0.9), 161.4927264314, 994.1319771491, 1e-8)
}

test "skipped resamples don't save an interval from being refused" {
  expect has_ends(
    bootstrap_of(2.0, with_nans(ranks(39)), :skip).percentile_interval(),
    1.0,
    39.0,
    1e-8,
  )
  expect bootstrap_of(2.0, with_nans(ranks(38)), :skip)
    .percentile_interval() fails :too_few_replicates
  expect bootstrap_of(each(0.0, 100.0), with_nans(ranks(99)), :skip)
    .bias_corrected_interval() fails :one_sided
  expect bootstrap_of(2.0, with_nans([2.0; 99]), :skip).percentile_interval() fails :no_variation
}
