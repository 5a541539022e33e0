// With millions of replicates, a confidence's own rounding reaches the ninth decimal place of a
// rank. An end must still be exactly the replicate at a whole rank.
import random
import resample { Interval }

fn check_ends(count: Int, confidence: F64, low_rank: Int) {
  // The estimate is 1, and then each replicate is its own rank.
  var rng = random.new(1), evaluations = 0
  bootstrap = resample.singly([1, 2]).bootstrap(_ => {
    evaluations += 1
    F64(max(evaluations - 1, 1))
  }, edit rng, count)

  interval = bootstrap.percentile_interval(confidence)
  Console.print("{confidence} of {count} replicates: from {interval.low} to {interval.high}")
  if interval != Interval { low: F64(low_rank), high: F64(count + 1 - low_rank) } {
    panic("an end isn't the replicate at its rank")
  }
}

fn main() {
  check_ends(2_999_999, 0.68, 480_000)
  check_ends(22_599_999, 0.95, 565_000)
}
