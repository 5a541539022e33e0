# resample

This package estimates how much a statistic would vary if its data were collected again. You bring records of any type, a function from a sample to a number, and a random generator. You get standard errors and confidence intervals.

It has two methods. The *bootstrap* recomputes your statistic on many *resamples*, which it draws from your records at random, with replacement. The *jackknife* recomputes it with each part of your records left out in turn. Each recomputed value is a *replicate*, and the statistic of your original records is the *estimate*.

## Get an interval

Add the package to a program with `stet add FOLDER stats/resample`, where FOLDER is this one. Then make a design, which says how your records were collected, run its bootstrap, and ask for an interval. This program finds a 95% interval for the mean stay of patients who are grouped by hospital. If it's your src/main.stet, `stet run src/main.stet` prints the numbers in its comments.

```stet
import random
import stats/resample

data Patient { hospital: Text, days: F64 }

fn mean_stay(patients: [Patient]) -> F64 {
  patients.sum(patient => patient.days) / F64(patients.size)
}

fn main() {
  // These are made up: 200 patients, in 20 hospitals.
  patients = List.filled_by(200, i => Patient { hospital: "H{i % 20}", days: F64(i % 20 + i % 3) })

  design = resample.by_cluster(patients, patient => patient.hospital)
  var rng = random.new(2027)  // The same seed gives the same results.
  bootstrap = design.bootstrap(mean_stay, edit rng)

  // This interval is corrected for bias and skew. The next section compares it with the others.
  interval = bootstrap.bca_interval(design.jackknife(mean_stay), 0.95)

  Console.print("mean {bootstrap.estimate.to_fixed(1)}")  // 10.5
  Console.print("standard error {bootstrap.standard_error.to_fixed(1)}")  // 1.3
  Console.print("from {interval.low.to_fixed(1)} to {interval.high.to_fixed(1)}")  // 7.9 to 13.0
}
```

demo/main.stet also has latencies in blocks, and matched pairs. Read the [warnings](#warnings) before you rely on an interval, since most of what they describe isn't refused.

## Choose an interval

There are four kinds of interval. The first three come from the bootstrap, and need many *units*, which are the records or groups of records that are drawn together, such as the hospitals above.

- The **percentile** interval leaves an equal share of the replicates beyond each end. It's the simplest, and it corrects for nothing.
- Efron's **bias-corrected (BC)** interval moves those ends to allow for replicates that fall more often on one side of the estimate than on the other.
- Efron's **bias-corrected and accelerated (BCa)** interval corrects for skew as well. It measures that by the jackknife's *acceleration*, so it needs a jackknife of the same design and statistic.
- The **t** interval is the estimate minus and plus Student's t times the jackknife's standard error. It needs no bootstrap and no random numbers.

If you have many units and a smooth statistic, such as a mean or a ratio, use BCa. If your statistic isn't smooth, as a median isn't, use the percentile or the BC interval, which need no jackknife. If you have few units, use [the t interval](#the-t-interval).

| Call | Evaluates the statistic | Gives |
|-|-|-|
| `design.bootstrap(statistic, edit rng, replicates: 10_000)` | Once per replicate, and once more | `estimate`, `standard_error`, `bias`, `replicates` |
| `design.jackknife(statistic)` | Once per unit, and once more | The same, `acceleration` and `degrees_of_freedom` |
| `bootstrap.percentile_interval(0.95)` | Never | The percentile interval, as `low` and `high` |
| `bootstrap.bias_corrected_interval(0.95)` | Never | The BC interval |
| `bootstrap.bca_interval(jackknife, 0.95)` | Never | The BCa interval |
| `jackknife.t_interval(0.95)` | Never | The t interval |
| `design.draw(edit rng)`, `design.without(unit)` | Never | One sample, for a loop of your own |

The numbers shown are the defaults.

## Choose a design

A design says which records make one unit, to be drawn or left out together.

| Your records | Design | A unit |
|-|-|-|
| Are independent | `singly(records)` | One record |
| Are two lists, matched by position | `in_pairs(first, second)` | One pair. The statistic gets a list of tuples |
| Come in groups, or *clusters* | `by_cluster(records, key)` | All the records with one key |
| Are a series, and neighbors are alike | `in_blocks(series, length)` | `length` consecutive records |

Clusters are numbered in the order in which their keys first appear.

Blocks are `:circular` unless you pass another kind: one starts at each record, and may wrap around to the first. `:moving` blocks start only where they fit. With both, a resample's last block is cut short to keep the series' size. `:disjoint` blocks don't overlap, and are treated as clusters, so a short last one makes the size vary. A block of any kind may hold at most half of the series.

### Resample within strata

If your study fixed its groups' sizes in advance, as with a trial's arms or a load test's runs, add `.within_strata(key)` to any design. Records with equal keys make one *stratum*, and needn't be adjacent. Your statistic still gets one list of your own records.

```stet
import random
import stats/resample

data Patient { hospital: Int, is_treated: Bool, days: F64 }

fn mean_stay(patients: [Patient], is_treated: Bool) -> F64 {
  arm = patients.filter(patient => patient.is_treated == is_treated)
  arm.sum(patient => patient.days) / F64(arm.size)
}

fn days_saved(patients: [Patient]) -> F64 { mean_stay(patients, false) - mean_stay(patients, true) }

fn main() {
  // These are made up: 400 patients, in 40 hospitals, of which the first 20 gave the treatment.
  patients = List.filled_by(400, i => {
    Patient { hospital: i % 40, is_treated: i % 40 < 20, days: F64(i % 40 / 4 + i % 3) }
  })

  // Every resample has 20 hospitals from each arm.
  design = resample.by_cluster(patients, patient => patient.hospital)
    .within_strata(patient => patient.is_treated)
  var rng = random.new(2027)
  bootstrap = design.bootstrap(days_saved, edit rng)
  interval = bootstrap.bca_interval(design.jackknife(days_saved), 0.95)

  Console.print("days saved {bootstrap.estimate.to_fixed(1)}")  // 5.0
  Console.print("from {interval.low.to_fixed(1)} to {interval.high.to_fixed(1)}")  // 4.1 to 5.9
}
```

Each stratum is divided into units as if its records were the only ones. So a block is consecutive within its stratum, and a circular one wraps to that stratum's first record. Strata are numbered as their keys first appear, and units stratum by stratum. A resample is one of the first stratum, then one of the second, and so on. The jackknife leaves out one unit at a time, and keeps all the other records in their original order.

One stratum is the same as none. A second `within_strata` replaces the first, so to combine two keys, use a tuple.

## The t interval

This interval is for studies with few units, and works in every design. With small strata, your statistic has to [give each stratum a fixed weight](#give-small-strata-fixed-weights).

```stet
import stats/resample

fn mean(values: [F64]) -> F64 { values.sum() / F64(values.size) }

fn main() {
  jackknife = resample.singly([2.0, 4.0, 4.0, 5.0, 10.0]).jackknife(mean)
  interval = jackknife.t_interval(0.95)

  Console.print("from {interval.low.to_fixed(2)} to {interval.high.to_fixed(2)}")  // 1.28 to 8.72
  if jackknife.degrees_of_freedom is some(degrees) {
    Console.print("{degrees} degrees of freedom")  // 4
  }
}
```

Its ends are the estimate minus and plus Student's t times the standard error, and may lie beyond the replicates. The bias isn't subtracted. For a confidence from 0.5 to 0.999999, t is right to seven significant digits.

Without strata, there are k - 1 degrees of freedom, where k is the number of units, or for circular and moving blocks, the series' size over the block's length. With strata they're Welch's, and there are none if each stratum's replicates count as equal. They needn't be whole, and are never rounded. So the mean of single records gets the textbook's t interval, and a difference of means between two strata of them gets Welch's.

## Warnings

Coverage is approximate: a 95% interval doesn't always hold the truth in 95% of studies. These are the cases in which it's known to be far off, or a result can mislead. Each share is of simulated studies, at a confidence of 95%.

### Few units

- With few units, the bootstrap's intervals are too narrow. For the mean of five hospitals, the percentile interval held the truth in 84%, and the t interval in 94%.
- Few units in a stratum make them too narrow as well. With five hospitals in each arm, they held the truth in 89%. Use the t interval there, but only if your statistic [gives each stratum a fixed weight](#give-small-strata-fixed-weights).
- Uneven clusters make the t interval too narrow. It held the mean of five clusters of 80, 5, 5, 5 and 5 records in 88%.
- The t interval is symmetric, so it ignores skew, and can include impossible values, such as a negative variance.

### Some kinds of statistic

- The jackknife, and so BCa and the t interval, is unreliable for a statistic that isn't smooth, such as a median.
- The bootstrap is unreliable far out in a tail. The percentile interval held the 99th percentile of 100 records in 64%.
- An interval can have no width even though the replicates vary. If nearly every resample of some ratings has the median 3, it runs from 3 to 3.
- Resampling moves records. So a statistic that picks them by position, such as the mean of the last 50, can get a wrong interval. That's only refused, as `one_sided`, if every replicate is on one side of the estimate. Pick records by a field of their own instead.

### Blocks

- Any interval tends to be too narrow if blocks are shorter than the correlation lasts.
- If blocks are much of the series, the bootstrap's intervals tend to be too narrow, but the t interval can be too wide. For the mean of 100 independent records in circular blocks of 33, it held the truth in 99%.
- Resampling blocks weakens the correlation itself. The percentile interval held an autocorrelation of 0.9, from 2,000 records in circular blocks of 50, in about 40%.
- With strata, a short last `:disjoint` block lets the mix of strata vary, which took one overall mean's standard error from 0.03 to 1.86. Circular blocks or [fixed weights](#give-small-strata-fixed-weights) avoid that.

### The `bias` field

- The jackknife's `bias` isn't always safe to subtract. It's wrong for a statistic that grows with the number of records, such as a total. The total of 2, 4, 4, 5 and 10 is 25, and its `bias` is -20, so subtracting that would nearly double it.
- Records near the ends of a series are in fewer `:moving` blocks, and that shows up as `bias`, even for a mean. So use circular blocks if you want `bias`, BC or BCa.
- Where strata differ in size, the jackknife's `bias` is only rough.

### Don't group by the cluster's key in your statistic

A resample can hold a hospital twice, and a statistic that groups patients by hospital, such as the mean of the hospitals' means, takes the two for one. Its bootstrap error and intervals are then too small. The package can't see how you group, so nothing is refused. Make each hospital one record instead:

```stet
import random
import stats/resample

data Hospital { outcomes: List<F64> }

fn mean(values: [F64]) -> F64 { values.sum() / F64(values.size) }

fn mean_of_means(hospitals: [Hospital]) -> F64 {
  mean(hospitals.map(hospital => mean(hospital.outcomes)))
}

fn main() {
  // These are made up: 20 hospitals, with ten outcomes each.
  hospitals = List.filled_by(20, i => Hospital { outcomes: List.filled(10, F64(i)) })

  var rng = random.new(2027)
  bootstrap = resample.singly(hospitals).bootstrap(mean_of_means, edit rng)

  // With `by_cluster` and a statistic that groups the patients, this would be 1.01.
  Console.print("standard error {bootstrap.standard_error.to_fixed(2)}")  // 1.30
}
```

### Give small strata fixed weights

The jackknife assumes that your statistic gives each stratum a fixed weight, as a difference of means does. In the mean of all the records, a stratum loses weight when one of its units is left out. If such a statistic pools small strata, the jackknife's standard error is too small, and so is the t interval. With 20 strata of two records, that mean's t interval held the truth in 76%, which is worse than the percentile interval's 83%. With fixed weights, the t interval held it in 97%.

So weight each stratum's mean by its share of the original records, and not of the sample. The estimate is the same.

```stet
import stats/resample

data Patient { ward: Int, days: F64 }

fn mean_stay(patients: [Patient], ward: Int) -> F64 {
  own = patients.filter(patient => patient.ward == ward)
  own.sum(patient => patient.days) / F64(own.size)
}

fn overall_mean(patients: [Patient], shares: Map<Int, F64>) -> F64 {
  shares.map((ward, share) => share * mean_stay(patients, ward)).sum()
}

fn main() {
  patients = [
    Patient { ward: 1, days: 1.0 },
    Patient { ward: 1, days: 3.0 },
    Patient { ward: 2, days: 11.0 },
    Patient { ward: 2, days: 13.0 },
  ]

  // The shares are worked out once, outside the statistic.
  var shares = Map<Int, F64>()
  for patient in patients { shares.get_or_insert(patient.ward, 0.0) += 1.0 / F64(patients.size) }

  design = resample.singly(patients).within_strata(patient => patient.ward)
  jackknife = design.jackknife(sample => overall_mean(sample, shares))
  interval = jackknife.t_interval(0.95)

  Console.print("mean {jackknife.estimate}")  // 7

  // For the mean of all the records, this would be 0.47.
  Console.print("standard error {jackknife.standard_error.to_fixed(2)}")  // 0.71
  Console.print("from {interval.low.to_fixed(2)} to {interval.high.to_fixed(2)}")  // 3.96 to 10.04
}
```

### Rounding errors

No rule can always tell rounding from real variation, and the package's [limit of 1e-12](#values-that-count-as-equal) can be wrong in two ways.

- If your statistic's errors are larger than the limit, as when its exact value is 0, they can hide ties, which shifts BC and BCa intervals, and can give constant records an interval. Have it round off its last digits with `round_to`, at a place that suits its scale. The rounding has to be far finer than the differences between replicates, which are tiny in a large jackknife. So `round_to(9)` suits a change in a share of 30 patients, but for the mean of 50,000 records from 1e-5 to 7e-5, it makes the jackknife's standard error 24% too large.
- If your statistic really varies by less than the limit, it gets no interval. Take its constant part off first.

## Values that count as equal

Two values of a statistic count as equal if they differ by at most 1e-12 times the larger of their two absolute values. A bootstrap's replicate that counts as equal to the estimate is a tie. Replicates that all count as equal give no interval, and a jackknife's give no acceleration. With strata, there's no acceleration and no t interval if each stratum's count as equal among themselves. Nothing is rounded, and you can't change the limit.

## When there's no answer

A call fails with a `resample.Problem`, which prints as a sentence. A statistic's own failure reaches you unchanged.

| Problem | Cause |
|-|-|
| `too_few_units`, `unmatched_pairs`, `block_length_out_of_range` | There are fewer than two units, the lists differ in size, or a block is empty or more than half of the series |
| `cluster_in_two_strata` | A cluster has records in two strata. It gives the position, from 0, of the first record whose stratum differs from that of its cluster's first record |
| `stratum_too_small` | A stratum has fewer than two units, or doesn't hold two whole blocks. It gives the position of the first such stratum's first record |
| `estimate_not_finite`, `replicate_not_finite` | The statistic gave a NaN or an infinity. To leave such resamples out, pass `if_not_finite: :skip` to `bootstrap`, and check its `skipped` count |
| `confidence_out_of_range` | It isn't strictly between 0 and 1 |
| `too_few_replicates` | There are fewer than two, or an interval's end would lie beyond the most extreme one |
| `no_variation` | The least and the greatest replicate count as equal. There's a standard error, but no interval |
| `one_sided` | All the replicates are on one side of the estimate, and none ties with it, so there's no percentile, BC or BCa interval. There's still a standard error, a bias and the replicates. A percentile interval gives its other problems first |
| `flat_jackknife` | The jackknife's least and greatest replicates count as equal, or each stratum's do, so it has no `acceleration` for BCa. A t interval gives this if each stratum's count as equal, but not all the replicates do |
| `too_skewed` | BCa's formula has no answer, though the other intervals may |
| `mismatched_jackknife` | The jackknife has another estimate than the bootstrap, or its design has other units or strata |
| `interval_not_finite` | The jackknife's standard error, or an end of its t interval, is too large for an F64 |

## What's proved

The compiler has proved the following for every input, within [the limits below](#where-the-proofs-stop). Anything else is [only tested](#whats-only-tested).

These hold for designs and resamples without strata:

- Two records share a cluster exactly when their keys are equal. A resample is made of whole clusters, as many as the original has.
- Each pair that's drawn is one of your pairs.
- A resample of circular or moving blocks is as long as the series, and is made of runs of consecutive records.
- A resample's units are the generator's next picks, in order, and it takes nothing else from the generator.
- A design is refused exactly if it has fewer than two units, its two lists differ in size, or a block is empty or more than half of the series.

These hold for strata:

- Two records share a stratum exactly when their keys are equal. Each stratum has the units that its records would have alone, so no unit mixes strata.
- A resample is a resample of each stratum in turn, with as many units as that stratum would get alone, and it takes the same random numbers as those separate draws. So a stratum of single records keeps its size, and a cluster is still drawn whole.
- Strata are refused exactly if there are several, and a cluster is in two of them or one is too small.
- One stratum gives the very same design as no strata.

For disjoint blocks, it's only tested that each stratum is cut into blocks of its own, and that it's refused only for holding fewer than two whole ones.

These hold for the bootstrap and the jackknife, with or without strata:

- The same records and an equal generator give the same percentile, BC or BCa interval to the last bit, or the same refusal.
- The bootstrap gives the statistic nothing but your records and such resamples. Its replicates are the statistic of its draws, in order, less any that it skips for not being finite.
- Whether it succeeds or fails, the bootstrap leaves the generator just after the last resample that it evaluated.
- Each jackknife replicate is the statistic of your records, in their order, with one unit deleted, and each unit has one.
- A bootstrap or jackknife that succeeds has evaluated the statistic once per replicate, counting any that were skipped, and once more.
- If the statistic can't fail, they're refused exactly when it gives a value that isn't finite and isn't skipped, or a bootstrap has fewer than two replicates.

These hold for the percentile, BC and BCa intervals:

- The ends are finite and in order, and neither is beyond the replicates. The call never panics.
- An end whose rank is a whole number is exactly that replicate, and any other lies between the two sorted replicates on either side of its rank. The rank is (B + 1) p, worked out in F64 and rounded to nine decimal places, where B counts the replicates that weren't skipped, and p comes from the confidence or from Efron's formula.
- An interval is refused exactly for the causes in the table, from `confidence_out_of_range` to `mismatched_jackknife`, and with that cause's Problem. Here `flat_jackknife` means that the jackknife has no acceleration.
- If all the replicates count as equal, there's no interval. If all the jackknife's do, or each stratum's do, there's no acceleration and no BCa interval.
- If all the replicates are on one side of the estimate, and none counts as equal to it, there's no interval.
- In BC and BCa, a tie counts as half below the estimate. Which side of it the tie really falls on makes no difference to the bias correction.
- BCa refuses a jackknife that divides your records into other units or other strata than the bootstrap did.

These hold for the t interval:

- Its ends are the estimate minus and plus the standard error times the package's t, for that confidence and the jackknife's degrees of freedom. That this t is Student's is only tested.
- The ends are finite, which is checked on every call. They're in order, with the estimate between them, given that the standard error isn't negative. The call never panics.
- It's refused exactly if the confidence is out of range, all the replicates count as equal, there are no degrees of freedom, or an end wouldn't be finite. You get the Problem of the first that applies.
- Without strata, there are always degrees of freedom. With strata, there are none exactly if all the replicates count as equal, or each stratum's do. How many there are is only tested.

### Where the proofs stop

- The proofs are checked for the record types in proved.stet, the demo and the benchmark, and for a statistic whose answer depends only on its sample.
- Only the intervals are proved never to panic. Elsewhere, indexes and sizes are checked at run time, as is the unit that you pass to `without`.
- The proofs only see the calls of your statistic that go through one small helper. That it calls the statistic just once, and that nothing else calls it, is only tested.
- They take Stet's own generator, sort and rounding as given. That `rng.below` picks evenly is its promise, and that a seed's results are the same in the next version is only tested.
- The claims about Efron's formula use the package's normal distribution and the jackknife's acceleration, which are only tested.
- BCa compares the positions in each unit, and can't compare records or statistics. So it accepts the jackknife of other records or another statistic, if the estimate happens to be exactly the same.

### What's only tested

The following are tested, but not proved:

- The formulas for standard errors, bias, acceleration and degrees of freedom, and that they all use the same k.
- That those formulas never give a NaN, and that no standard error is negative.
- The digits of t, and that the t interval is the textbook's or Welch's.
- That the floating-point comparison in the code and the claims puts the limit at exactly 1e-12, at every scale.
- That a jackknife has an acceleration whenever its replicates vary, or with strata, whenever some stratum's do.
- Where an end lies between its two replicates.
- That a whole rank is still recognized with millions of replicates, where F64's errors can reach its ninth decimal place.
- That clusters and strata are numbered in the order in which their keys first appear.
- That BCa accepts the same units from another kind of design, such as blocks of one for single records, and the same strata under other keys.
- Which Problem a design, a bootstrap or a jackknife fails with, the position that it gives, each Problem's sentence, and the defaults.
- How often an interval holds the truth.

The tests compare with formulas worked by hand, with every possible resample of a short series, with a textbook's example, with values of t that were worked out to 40 digits, and with the truth in simulated studies.

## Speed

On one core, with a mean as the statistic, 1,000 resamples of a million numbers take about 6 s singly, and 1 s in clusters or blocks. A jackknife of 100,000 numbers takes 0.5 s, and its time grows with the square of the size. Clusters and disjoint blocks are slower if they're many, since the other records are copied for each one. Single records take about as long in strata, and a resample's time grows with its records, however many strata there are. A design with strata keeps another copy of the records, and its jackknife copies them once for each stratum. Only one sample is in memory at a time. bench/main.stet measures these.

Records are copied into each sample, so if yours are large or can't be copied, resample their positions.
