// Which values of a statistic count as equal, and what follows when they do.
import random
import resample { Interval }
import ./helpers { numbered }
import ./results { has_ends, outcome_of }
import ./scripted { bootstrap_in, bootstrap_of, jackknife_of }

const trillion = 1_000_000_000_000

// Two values, and whether they count as equal.
data Pair { a: F64, b: F64, are_equal: Bool }

// Draws two values that are close to the limit, of either sign and at any scale. They're whole
// multiples of a power of two, so integers give the answer with no rounding.
fn pair_near_limit(edit rng: random.Rng) -> Pair {
  gap = if rng.chance(0.5) { rng.between(1, 3) } else { rng.between(1, 9000) }
  larger = gap * trillion + rng.between(-2, 2) * (10).pow(rng.between(0, 11))
  exponent = if rng.chance(0.3) { -1074 } else { rng.between(-1074, 960) }
  unit = (if rng.chance(0.5) { 1.0 } else { -1.0 }).ldexp(exponent)

  var values = [F64(larger) * unit, F64(larger - gap) * unit]
  rng.shuffle(edit values)
  Pair { a: values[0], b: values[1], are_equal: gap * trillion <= larger }
}

test "a replicate ties with the estimate exactly if it's within 1e-12 of the larger" (seed: u64) {
  var rng = random.new(seed)
  pair = pair_near_limit(edit rng)

  // The other replicate is on the same side, so only a tie puts anything on the opposite one.
  distant = if pair.b > pair.a { F64.max_value() } else { -F64.max_value() }
  bootstrap = bootstrap_of(pair.a, [pair.b, distant])
  jackknife = jackknife_of(pair.a, [1.0, 2.0, 3.0, 9.0])
  expect outcome_of(() => bootstrap.percentile_interval(0.2)).is_refusal(:one_sided)
    == not pair.are_equal
  expect outcome_of(() => bootstrap.bias_corrected_interval()).is_refusal(:one_sided)
    == not pair.are_equal
  expect outcome_of(() => bootstrap.bca_interval(jackknife)).is_refusal(:one_sided)
    == not pair.are_equal
}

test "rounding errors in a statistic that has few values don't move BC or BCa" (seed: u64) {
  var rng = random.new(seed)
  unit = each(1.0 / 30.0, -7e-200, 3e200)
  exact = List.filled_by(499, _ => F64(rng.between(1, 5) + rng.between(1, 5)) * unit)

  // The errors may all be upward, or all downward, or a mix.
  lean = F64(rng.between(-1, 1))
  inexact = exact.map(value => value * (1.0 + (lean + 2.0 * rng.float() - 1.0) * 4e-13))

  estimate = F64(rng.between(5, 7)) * unit
  jackknife = jackknife_of(estimate, [1.0, 2.0, 3.0, 9.0])
  right = bootstrap_of(estimate, exact)
  noisy = bootstrap_of(estimate, inexact)
  tolerance = unit.abs() * 1e-11
  right_bc = right.bias_corrected_interval(0.5)
  right_bca = right.bca_interval(jackknife, 0.5)
  expect has_ends(noisy.bias_corrected_interval(0.5), right_bc.low, right_bc.high, tolerance)
  expect has_ends(noisy.bca_interval(jackknife, 0.5), right_bca.low, right_bca.high, tolerance)
}

test "ties that are all on one side of the estimate make no bias" {
  tie = each(50.0 - 4e-11, 50.0 + 4e-11)
  bootstrap =
    bootstrap_of(50.0, List.filled_by(99, at => if 20 <= at < 79 { tie } else { F64(at) }))
  percentile = bootstrap.percentile_interval(0.9)
  expect has_ends(bootstrap.bias_corrected_interval(0.9), percentile.low, percentile.high, 1e-9)
}

test "a huge replicate doesn't make the others tie with the estimate" {
  replicates = List.filled_by(98, at => F64(at + 1)) + [each(99.0, 1e16)]
  interval = bootstrap_of(40.0, replicates).bias_corrected_interval(0.8)
  expect (interval.low.to_fixed(4), interval.high.to_fixed(4)) == ("3.6448", "77.9239")
}

// The pair's two values and others that lie between them, in any order.
fn values_spanning(pair: Pair, count: Int, edit rng: random.Rng) -> List<F64> {
  var values = [pair.a, pair.b].list()
  for _ in 2..count { values.push(pair.a + (pair.b - pair.a) * rng.float()) }
  rng.shuffle(edit values)
  values
}

test "every interval is refused exactly if the extreme replicates count as equal" (seed: u64) {
  var rng = random.new(seed)
  pair = pair_near_limit(edit rng)
  estimate = each(pair.a, 1.0)
  bootstrap = bootstrap_of(estimate, values_spanning(pair, 39, edit rng))
  jackknife = jackknife_of(estimate, values_spanning(pair, 4, edit rng))

  expect outcome_of(() => bootstrap.percentile_interval()).is_refusal(:no_variation)
    == pair.are_equal
  expect outcome_of(() => bootstrap.bias_corrected_interval()).is_refusal(:no_variation)
    == pair.are_equal
  expect outcome_of(() => bootstrap.bca_interval(jackknife)).is_refusal(:no_variation)
    == pair.are_equal
}

test "a jackknife lacks an acceleration exactly if its extremes count as equal" (seed: u64) {
  var rng = random.new(seed)
  pair = pair_near_limit(edit rng)
  jackknife = jackknife_of(each(pair.a, 1.0), values_spanning(pair, each(2, 3, 20), edit rng))
  expect (jackknife.acceleration is none) == pair.are_equal
}

test "replicates vary if they're 2e-12 apart, and not if they're 5e-13 apart, at any scale" {
  scale = each(1.0, 1e-200, -1.0)
  ones = List.filled(20, scale)
  flat = bootstrap_of(scale, ones + List.filled(19, (1.0 + 5e-13) * scale))
  expect flat.percentile_interval(0.95) fails :no_variation
  expect flat.standard_error > 0.0

  other = (1.0 + 2e-12) * scale
  expect bootstrap_of(scale, ones + List.filled(19, other)).percentile_interval(0.95)
    == Interval { low: min(scale, other), high: max(scale, other) }
}

test "nothing but 0 counts as equal to 0, and nothing to its opposite" {
  size = each((0.0).nextafter(1.0), 1e-17, F64.max_value())
  expect jackknife_of(0.0, [each(0.0, -size), size]).acceleration is not none
  expect jackknife_of(0.0, [0.0, -0.0]).acceleration is none
}

test "a jackknife that varies only by rounding keeps its replicates, but gives BCa no answer" {
  replicates = [0.3, 0.30000000000000004, 0.3].list()
  jackknife = jackknife_of(0.3, replicates)
  expect jackknife.replicates == replicates and jackknife.acceleration is none
  expect jackknife.standard_error > 0.0 and jackknife.bias > 0.0

  design = resample.singly(numbered(3))
  bootstrap = bootstrap_in(design, 0.3, List.filled_by(99, at => F64(at + 1) / 100.0))
  expect bootstrap.bca_interval(jackknife) fails :flat_jackknife
  expect has_ends(bootstrap.percentile_interval(0.8), 0.1, 0.9, 1e-15)
}

test "BCa needs its jackknife's estimate to be exactly the bootstrap's, and not just to tie" {
  bootstrap = bootstrap_of(0.3, List.filled_by(99, at => F64(at + 1) / 100.0))
  jackknife = jackknife_of(0.30000000000000004, [0.1, 0.2, 0.3, 0.5])
  expect bootstrap.bca_interval(jackknife, 0.5) fails :mismatched_jackknife
}
