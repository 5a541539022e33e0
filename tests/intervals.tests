import random
import resample { Bootstrap, Interval }
import ./helpers { Script, mean }

fn bootstrap_of(estimate: F64, replicates: [F64]) -> Bootstrap {
  var rng = random.new(1), script = Script.new(estimate, replicates)
  resample.singly([1, 2]).bootstrap(_ => script.next(), edit rng, replicates.size)
}

// The numbers from 1 to count in a random order, so that each is its own rank.
fn ranks(count: Int) -> List<F64> {
  var rng = random.new(1), values = List.filled_by(count, index => F64(index + 1))
  rng.shuffle(edit values)
  values
}

fn has_ends(interval: Interval, low: F64, high: F64) -> Bool {
  interval.low.is_near(low, 1e-8) and interval.high.is_near(high, 1e-8)
}

test "the ends of a percentile interval are at the ranks (B + 1) p" {
  bootstrap = bootstrap_of(500.0, ranks(999))
  expect has_ends(bootstrap.percentile_interval(), 25.0, 975.0)
  expect has_ends(bootstrap.percentile_interval(0.9), 50.0, 950.0)
}

test "an end between two ranks is interpolated" {
  expect has_ends(bootstrap_of(0.0, [80.0, 10.0, 40.0, 20.0]).percentile_interval(0.5), 12.5, 70.0)
}

test "an interval needs enough replicates to reach its ends" {
  (confidence, needed) = each((0.5, 3), (0.9, 19), (0.95, 39), (0.99, 199))
  enough = bootstrap_of(2.0, ranks(needed))
  expect has_ends(enough.percentile_interval(confidence), 1.0, F64(needed))

  one_short = bootstrap_of(2.0, ranks(needed - 1))
  expect one_short.percentile_interval(confidence) fails :too_few_replicates
}

test "a confidence outside 0 to 1 is refused" {
  confidence = each(0.0, 1.0, 95.0, -0.5, F64.nan(), F64.infinity())
  bootstrap = bootstrap_of(50.0, ranks(99))
  expect bootstrap.percentile_interval(confidence) fails :confidence_out_of_range
  expect bootstrap.bias_corrected_interval(confidence) fails :confidence_out_of_range
}

test "records that are all alike give no interval" {
  var rng = random.new(1)
  bootstrap = resample.singly(List.filled(30, 0.0)).bootstrap(mean, edit rng, replicates: 99)
  expect bootstrap.percentile_interval() fails :no_variation
  expect bootstrap.bias_corrected_interval() fails :no_variation
}

test "percentile intervals are nested, and lie within the replicates" (values: List<F64>) {
  replicates = values.filter(value => value.is_finite()) + [-1.0, 0.0, 1.0]
  bootstrap = bootstrap_of(0.0, replicates)
  narrow = bootstrap.percentile_interval(0.2)
  wide = bootstrap.percentile_interval(0.5)
  expect wide.low <= narrow.low <= narrow.high <= wide.high
  expect replicates.any(value => value <= wide.low) and replicates.any(value => value >= wide.high)
}

test "an interval contains its ends" {
  interval = Interval { low: 1.0, high: 2.0 }
  expect [0.5, 1.0, 2.0, 2.5].map(value => interval.contains(value)) == [false, true, true, false]
}

// The expected ends are from Efron's formula, worked out by mpmath.
test "a bias-corrected interval moves toward the side where the estimate is" {
  above = bootstrap_of(600.5, ranks(999)).bias_corrected_interval(0.9)
  expect has_ends(above, 128.1772588826, 984.4056812924)

  tied_and_below = bootstrap_of(400.0, ranks(999)).bias_corrected_interval(0.9)
  expect has_ends(tied_and_below, 15.69607654617, 872.3648343671)
}

test "with no bias there's no correction, however many replicates tie with the estimate" {
  replicates = ranks(99).map(rank => if 20.0 < rank < 80.0 { 50.0 } else { rank })
  bootstrap = bootstrap_of(50.0, replicates)
  expect bootstrap.bias_corrected_interval(0.9) == bootstrap.percentile_interval(0.9)
}

test "a bias can't be corrected if every replicate is on one side" {
  expect bootstrap_of(each(0.0, 100.0), ranks(99)).bias_corrected_interval() fails :one_sided
}

test "a correction can't move an end beyond the replicates" {
  bootstrap = bootstrap_of(each(10.0, 90.0), ranks(99))
  expect bootstrap.bias_corrected_interval() fails :too_few_replicates
}
