# Notes

## Rules that must always hold
1. The same records and random numbers give me the same intervals, to the last bit. Every draw, replicate, standard error and t interval also stays the same from one version to the next.
2. A cluster is drawn or left out whole, wherever its records are in my list, and so is a pair.
3. A block's records are consecutive, and stay in their order. Only a circular block goes on from the last record to the first. With strata, all of this is within the block's stratum.
4. I never get a design in blocks from a series, or with a stratum, that doesn't hold two whole blocks.
5. Every resample has as many units from each stratum as that stratum would get alone, and no unit mixes strata.
6. One stratum gives exactly what no strata give, to the last bit, and either's jackknife serves the other's BCa.
7. The jackknife gives what I'd get by deleting each unit by hand and recomputing.
8. Each replicate costs one evaluation of my statistic, and the estimate costs one more. A t interval takes no further evaluation, and no random numbers.
9. If my data can't support an answer, I'm told why, and never handed a NaN or a made-up interval. So I get no interval if all of my replicates count as equal, and no bootstrap interval of any kind if they're all on one side of my estimate and none counts as equal to it.
10. An interval's ends are finite and in order. A bootstrap's are within the replicates, and one whose rank is a whole number, to nine decimal places, is exactly that replicate.
11. A replicate that counts as equal to my estimate never tilts a bias correction to one side. README.md says which values count as equal.
12. For the mean of single records, the t interval is the textbook's, up to rounding. For a difference of means between two strata of single records, it's Welch's.

## Other rules

### Draws
- Circular and moving blocks are numbered by where they start.
- A resample takes one `rng.below(design.unit_count())` for each unit in it, in order. With strata, that count is the stratum's own. A skipped resample isn't drawn again.

### The bootstrap's formulas
- The standard error of B replicates divides by B - 1. Skipped resamples count neither in B nor in a bias correction.
- An end between two ranks is interpolated linearly. A rank from 1 to B counts as whole if, once it's rounded, it's within 1e-15 B of a whole number.

### The jackknife's formulas
README.md says what k is. Clusters count equally, whatever their size. v and t are the mean square and the mean cube of the replicates' deviations from their own mean, and e is their mean excess over the estimate. With strata, each has its own v, t and e, and the k that it would have alone, and sums are over strata.

| Result | Without strata | With strata |
|-|-|-|
| Variance | (k - 1) v | Σ (k - 1) v |
| Bias | (k - 1) e | Σ (k - 1), times Σ (k e) / Σ k |
| Acceleration | -t / v^1.5, divided by 6 √k | -Σ ((k - 1)³ t / k²), divided by 6 (Σ ((k - 1)² v / k))^1.5 |
| Degrees of freedom | k - 1 | (Σ w)² divided by Σ (w² / (k - 1)), where w is (k - 1) v |

### Refusals
- Records that are refused without strata keep that refusal. After that, a cluster in two strata is reported before a stratum that's too small.
- The jackknife never skips a replicate that isn't finite, since its formulas need every unit. `replicate_not_finite` gives that unit's number.
- A standard error or a bias that's too large for an F64 isn't refused, but is infinite.
- A 95% percentile interval needs 39 replicates, and a corrected one usually needs many more.
- A percentile interval is refused for its confidence first, then for `no_variation`, then for `too_few_replicates`, and last for `one_sided`. BC and BCa give `one_sided` before `too_few_replicates`. BCa gives `mismatched_jackknife`, `no_variation` and `flat_jackknife`, in that order, before it looks at the confidence.
