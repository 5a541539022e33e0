# Notes

## Rules that must always hold
1. The same records and random numbers give me the same intervals, to the last bit.
2. A cluster is drawn or left out whole, wherever its records are in my list.
3. The two halves of a pair stay together.
4. The jackknife gives what I'd get by deleting each unit by hand and recomputing.
5. Each replicate costs one evaluation of my statistic, and the estimate costs one more.
6. A block's records are consecutive, and stay in their order. Only a circular block goes on from the last record to the first. With strata, all of this is within the block's stratum.
7. If my data can't support an answer, I'm told why, and never handed a NaN or a made-up interval. An interval's ends are finite and in order, and a bootstrap's are within the replicates.
8. A replicate that counts as equal to my estimate never tilts a bias correction to one side. README.md says which values count as equal.
9. If all of my replicates count as equal, I get no interval.
10. I never get a design in blocks from a series, or with a stratum, that doesn't hold two whole blocks.
11. Every resample has as many units from each stratum as that stratum would get alone, and no unit mixes strata.
12. One stratum gives exactly what no strata give, to the last bit, and either's jackknife serves the other's BCa.
13. A t interval takes no random numbers, and no further evaluation of my statistic.
14. For the mean of single records, it's the textbook's t interval, up to rounding. For a difference of means between two strata of single records, it's Welch's.
15. A bootstrap interval's end whose rank is a whole number, to nine decimal places, is exactly that replicate.
16. If all my replicates are on one side of my estimate, and none counts as equal to it, I get no bootstrap interval of any kind.
17. From one version to the next, every draw, replicate, standard error and t interval stays the same, to the last bit.

## Other rules
- Clusters and strata are numbered in the order in which their keys first appear. Circular and moving blocks are numbered by where they start. Units are numbered stratum by stratum.
- A resample takes one `rng.below(design.unit_count())` for each unit in it, in order. With strata, it takes what a resample of each stratum alone would, one stratum after another. A bootstrap leaves the generator after its last draw, even if it fails. A skipped resample isn't drawn again.
- Of B sorted replicates, quantile p is at rank (B + 1) p, with linear interpolation. The rank is rounded to nine decimal places, and one from 1 to B counts as whole if it's within 1e-15 B of a whole number. Skipped resamples count neither in B nor in a bias correction. So a 95% percentile interval needs 39 replicates, and a corrected one usually needs many more.
- In a bias correction, a replicate that counts as equal to the estimate counts as half below it.
- A percentile interval is refused for its confidence first, then for `no_variation`, then for `too_few_replicates`, and last for `one_sided`. BC and BCa give `one_sided` before `too_few_replicates`.
- The bootstrap's standard error divides by B - 1.
- The jackknife's variance is k - 1 times its replicates' mean squared deviation, and its bias is k - 1 times their mean excess over the estimate. k is the number of units, or for circular and moving blocks, the series' size over the block's length. Clusters count equally, whatever their size.
- With strata, each has the k that it would have alone, and v and t are the mean square and the mean cube of its replicates' deviations from their own mean. Sums are over strata.
  - The jackknife's variance is Σ (k - 1) v.
  - Its bias is Σ (k - 1), times Σ (k e) / Σ k, where e is the mean excess of a stratum's replicates over the estimate.
  - Its acceleration is -Σ ((k - 1)³ t / k²), divided by 6 (Σ ((k - 1)² v / k))^1.5. There's none if each stratum's replicates count as equal among themselves.
- A t interval's ends are the estimate minus and plus t times the jackknife's standard error, with no bias subtracted. Student's distribution has the probability (1 + confidence) / 2 below t. For a confidence from 0.5 to 0.999999, t is right to seven significant digits.
  - Without strata, it has k - 1 degrees of freedom. With strata, they're Welch's, (Σ w)² divided by Σ (w² / (k - 1)), where w is (k - 1) v. They're never rounded.
  - If each stratum's replicates count as equal among themselves, Welch's formula would be 0 / 0, or a ratio of rounding errors. Then there are no degrees of freedom, and no interval.
  - It's refused for its confidence first, then for `no_variation`, then for `flat_jackknife`, and last if the standard error or an end is too large for an F64.
- Records that are refused without strata keep that refusal. After that, a cluster in two strata is reported before a stratum that's too small.
- A standard error or a bias that's too large for an F64 is infinite.
- The jackknife never skips a replicate that isn't finite, since its formulas need every unit.
- Giving strata to a design that has some replaces them.
