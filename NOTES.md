# Notes

## Rules that must always hold
1. The same records and random numbers give me the same intervals, to the last bit.
2. A cluster is drawn or left out whole, wherever its records are in my list.
3. The two halves of a pair stay together.
4. The jackknife gives what I'd get by deleting each unit by hand and recomputing.
5. Each replicate costs one evaluation of my statistic, and the estimate costs one more.
6. A block's records are consecutive, and stay in their order. Only a circular block goes on from the last record to the first.
7. If my data can't support an answer, I'm told why, and never handed a NaN or a made-up interval. An interval's ends are finite, in order and within the replicates.
8. A replicate that counts as equal to my estimate never tilts a bias correction to one side. README.md says which values count as equal.
9. If all of my replicates count as equal, I get no interval.
10. I never get a design in blocks from a series that doesn't hold two whole blocks.

## Other rules
- Clusters are numbered in the order in which their keys first appear. Circular and moving blocks are numbered by where they start.
- A resample takes one `rng.below(design.unit_count())` for each unit in it, in order. A bootstrap leaves the generator after its last draw, even if it fails. A skipped resample isn't drawn again.
- Of B sorted replicates, quantile p is at rank (B + 1) p, with linear interpolation. Skipped resamples count neither in B nor in a bias correction. So a 95% percentile interval needs 39 replicates, and a corrected one usually needs many more.
- In a bias correction, a replicate that counts as equal to the estimate counts as half below it, for `one_sided` too.
- The bootstrap's standard error divides by B - 1.
- The jackknife's variance is k - 1 times its replicates' mean squared deviation, and its bias is k - 1 times their mean excess over the estimate. k is the number of units, or for circular and moving blocks, the series' size over the block's length. Clusters count equally, whatever their size.
- A standard error or a bias that's too large for an F64 is infinite.
- The jackknife never skips a replicate that isn't finite, since its formulas need every unit.
