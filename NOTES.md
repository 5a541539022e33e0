# Notes

## Open questions
- "Bias-corrected" may mean Efron's BC interval or his BCa interval, so both are offered. BCa takes a jackknife as an argument, so that its extra evaluations of the statistic are never hidden.
- "Matched pairs" is read as two lists that are matched by position. Pairs that are rows of one list, with an id in common, are clusters of two.
- Should replicates that differ only by rounding count as equal? Today they don't, and README.md tells users to round their statistic. If 10 of 30 patients are well before a treatment and 13 after, BCa can give 0.000 to 0.300 for the change of the means, and -0.033 to 0.267 for the mean of the changes. And 55 readings of 36.6 in uneven units get an interval that's 1e-14 wide and misses 36.6, which strains rule 7. A tolerance would mend both, but it would have to guess the statistic's rounding error, and would change some results that users have recorded.
- Should `:moving` blocks report a bias? Today they do, though much of it comes from drawing the ends less. Take 1,000 latencies near 20 ms whose first ten are 500, in blocks of 50. Their mean has no bias, but the bootstrap reports -4.2 and the jackknife 4.2, three times the standard error. The alternative is to withhold the bias, BC and BCa for such blocks.
- Should a block that's over half of the series be refused, as one cluster is? Today it's accepted. For the mean of 100 independent values, a 95% interval holds the truth in 93% of studies with circular blocks of 10, 75% with 50, 55% with 90 and 23% with 99.
- Should an interval of no width be refused? Today it's only refused if every replicate is equal. A median of ratings that's 3 in 99.8% of resamples gets the interval from 3 to 3.
- Should BCa run the jackknife itself? Today it accepts the jackknife of other records, such as the same series shuffled, if the estimate and the units' positions are the same. Running it would rule that out, but would change the call and hide the cost.

## Rules that must always hold
1. The same records and random numbers give me the same intervals, to the last bit.
2. A cluster is drawn or left out whole, wherever its records are in my list.
3. The two halves of a pair stay together.
4. The jackknife gives what I'd get by deleting each unit by hand and recomputing.
5. Each replicate costs one evaluation of my statistic, and the estimate costs one more.
6. A block's records are consecutive, and stay in their order. Only a circular block goes on from the last record to the first.
7. If my data can't support an answer, I'm told why, and never handed a NaN or a made-up interval. An interval's ends are finite, in order and within the replicates.
8. A replicate that counts as equal to my estimate never tilts a bias correction to one side. README.md says which values count as equal.
9. If all of my replicates count as equal, I get no interval.
10. I never get a design in blocks from a series that doesn't hold two whole blocks.

## Other rules
- Clusters are numbered in the order in which their keys first appear. Circular and moving blocks are numbered by where they start.
- A resample takes one `rng.below(design.unit_count())` for each unit in it, in order. A bootstrap leaves the generator after its last draw, even if it fails. A skipped resample isn't drawn again.
- Of B sorted replicates, quantile p is at rank (B + 1) p, with linear interpolation. Skipped resamples count neither in B nor in a bias correction. So a 95% percentile interval needs 39 replicates, and a corrected one usually needs many more.
- In a bias correction, a replicate that counts as equal to the estimate counts as half below it, for `one_sided` too.
- The bootstrap's standard error divides by B - 1.
- The jackknife's variance is k - 1 times its replicates' mean squared deviation, and its bias is k - 1 times their mean excess over the estimate. k is the number of units, or for circular and moving blocks, the series' size over the block's length. Clusters count equally, whatever their size.
- A standard error or a bias that's too large for an F64 is infinite.
- The jackknife never skips a replicate that isn't finite, since its formulas need every unit.
