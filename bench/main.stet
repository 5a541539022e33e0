// Times each design with a cheap statistic, so that most of the time is the package's own.
import math
import random
import resample { Design }

fn mean(values: [F64]) -> F64 { math.sum(values) / F64(values.size) }

data Visit { note: Text, minutes: F64 }

fn mean_minutes(visits: [Visit]) -> F64 {
  math.sum_of(visits, visit => visit.minutes) / F64(visits.size)
}

fn time_bootstrap<T: Copy>(title: Str, design: Design<T>, statistic: fn([T]) -> F64) {
  var rng = random.new(2)
  start = Clock.monotonic()
  bootstrap = design.bootstrap(statistic, edit rng, replicates: 1000)
  report("1,000 resamples, {title}", bootstrap.standard_error, start)
}

fn time_jackknife<T: Copy>(title: Str, design: Design<T>, statistic: fn([T]) -> F64) {
  start = Clock.monotonic()
  jackknife = design.jackknife(statistic)
  report("jackknife, {title}", jackknife.standard_error, start)
}

fn report(title: Str, standard_error: F64, start: MonotonicTime) {
  elapsed = Clock.monotonic() - start
  Console.print("{title.pad_end(56)} error {standard_error.to_fixed(5)} in {elapsed.ms()} ms")
}

fn main() {
  var rng = random.new(1)
  million = List.filled_by(1_000_000, _ => rng.normal())
  in_clusters = resample.by_cluster(million, value => value.bits() % 1000)
  time_bootstrap("a million numbers singly", resample.singly(million), mean)
  time_bootstrap("a million numbers in 1,000 clusters", in_clusters, mean)
  time_bootstrap("a million numbers in blocks of 100", resample.in_blocks(million, 100), mean)
  in_strata = resample.singly(million).within_strata(value => value.bits() % 50_000)
  time_bootstrap("a million numbers in 50,000 strata", in_strata, mean)

  time_jackknife("a million numbers in 1,000 clusters", in_clusters, mean)
  time_jackknife("100,000 numbers singly", resample.singly(million[..100_000]), mean)
  time_jackknife(
    "100,000 numbers in blocks of 100",
    resample.in_blocks(million[..100_000], 100),
    mean,
  )
  in_two = resample.singly(million[..100_000]).within_strata(value => value < 0.0)
  time_jackknife("100,000 numbers in two strata", in_two, mean)

  visits =
    million[..10_000].map(minutes => Visit { note: "seen at the clinic for {minutes}", minutes })
  time_bootstrap("10,000 records with text singly", resample.singly(visits), mean_minutes)
  time_jackknife("10,000 records with text singly", resample.singly(visits), mean_minutes)
  short_and_long = resample.singly(visits).within_strata(visit => visit.minutes < 0.0)
  time_jackknife("10,000 records with text in two strata", short_and_long, mean_minutes)
}
