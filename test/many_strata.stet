// Bootstraps a million records in 100,000 strata. That takes seconds, and would take hours if each
// stratum cost a pass over all the records.
import random
import resample

const stratum_count = 100_000

fn mean(records: [Int]) -> F64 { records.sum(record => F64(record)) / F64(records.size) }

fn main() {
  start = Clock.monotonic()
  records = List.filled_by(1_000_000, number => number)
  design = resample.singly(records).within_strata(record => record % stratum_count)
  var rng = random.new(2027)
  bootstrap = design.bootstrap(mean, edit rng, replicates: 100)
  elapsed = Clock.monotonic() - start
  Console.print("standard error {bootstrap.standard_error.to_fixed(1)} in {elapsed}")
  if elapsed > 1m { panic("it took over a minute") }

  // Within a stratum, the records' standard deviation is 287,228.
  if not bootstrap.standard_error.is_near(287.2, 60.0) { panic("the standard error is wrong") }

  var counts = List.filled(stratum_count, 0)
  for record in design.draw(edit rng) { counts[record % stratum_count] += 1 }
  if counts.any(count => count != 10) { panic("a stratum doesn't have ten records") }
}
