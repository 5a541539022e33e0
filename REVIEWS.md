# Reviews

## 2027-01-06, of 74509a8

**No bug was found.**

### What was tried
All of it was from a separate program that added the package, and that passed `stet release`.

- 6,000 random studies of up to 40 records: single, in clusters and in each kind of block, with and without strata, with many ties, and at scales of 1e-100 and 1e100. A model in exact fractions, written from NOTES.md, agreed on every jackknife replicate, standard error, bias, acceleration, degrees of freedom, interval and refusal. It took the bootstrap's replicates as given, since the draws are proved.
- t for 4,000 confidences and degrees of freedom, from 1 to a million. Its worst relative error against 40 digits was 1.5e-10.
- README.md's three examples, pairs, borrowed records, text and optional keys, replaced strata, a bootstrap inside a bootstrap, and a statistic that fails.
- Extreme confidences, lengths and counts, ten million replicates that are nearly all ties, and the times of eight designs of 100,000 records.
- Each gap that README.md names. Coverage below is of 95% intervals, in 1,000 simulated studies of normal records.

### For the owner to decide
Each of these follows README.md and NOTES.md, but could hurt a user. The first five come with no refusal.

1. **For a mean over small strata, the t interval is worse than the bootstrap's.** With 20 strata of two records, it held the truth in 76%, and the percentile interval in 82%. With strata of five, that's 90% and 92%. The mean of 1, 3 in one stratum and 11, 13 in another gets a standard error of 0.47, where the textbook's is 0.71. README.md names the limit, but the line above it sends users with few units in a stratum to the t interval.
2. **A short last disjoint block undoes a fixed mix of strata.** Record i of 200 is 10 + (i mod 3) if i < 180, and otherwise 500 + (i mod 7), and those are the two strata. The mean's bootstrap standard error is 0.033 in disjoint blocks of 5, and 1.86 in blocks of 7, where circular blocks of 7 give 0.024. The jackknife's are alike. README.md says that a short block makes the size vary, but not that it can cost this much.
3. **With strata of unequal sizes, the jackknife's bias is off.** Its formula uses the mean excess of all the replicates, and not each stratum's own. The plug-in variance of 2, 4, 4, 5, 10 has a bias of -1.8. Beside a second stratum of 95 records that the statistic ignores, it's -2.205. For the mean of item 2's records in moving blocks of 7, it's 12.1, where the bootstrap's is 0.005.
4. **A median's t interval held the truth in 70%,** with 100 records, and its percentile interval in 96%. For a mean of five clusters of 80, 5, 5, 5 and 5 records, the t interval held it in 88%, against 96% for equal clusters. README.md warns of the median, but not of uneven clusters.
5. **Constant records can get an interval.** Of 47 records that are all 0.1, record i is in cluster i mod 10 and stratum i mod 2. The difference of the strata's means gets a t interval from -3.1e-17 to 3.1e-17, and all three of the bootstrap's. README.md says to round such a statistic.
6. **Records that vary can be refused as constant.** The mean of the 20,000 times 1.8e9 + (i mod 3) gets no t interval, since "the statistic is the same on every replicate". Taking 1.8e9 off first mends it, as README.md says, but the sentence doesn't point there.
7. **Many small clusters or strata slow the jackknife.** For 100,000 records that each hold a text, it took 14 s singly, 65 s in clusters of two and 99 s in strata of two. Resampling their positions took 8 s and 12 s.
8. **README.md says that any interval tends to be too narrow if blocks are much of the series.** The t interval of circular or moving blocks is too wide there. With 100 independent records in blocks of 33, it held the truth in 99%, and in blocks of 50, every time.

## 2027-01-06, of 6e7be05

**One bug was found.** It's only a rounding error in size, but it can change what `contains` says.

### Bug: an end at a whole rank isn't always that replicate, and can wrongly leave out 0
Three of nine patients relapsed, and the statistic is the mean.

```stet
design = resample.singly([1.0, 1.0, 1.0, 0.0, 0.0, 0.0, 0.0, 0.0, 0.0])
var rng = random.new(140)
interval = design.bootstrap(mean, edit rng, replicates: 9999).percentile_interval(0.95)
```

- **The right answer** is a low end of exactly 0, so that `interval.contains(0.0)` is true. The end's rank is 10,000 × 0.025 = 250, and the 250 least replicates are all exactly 0. README.md says that an end is "exactly the replicate at a rank that's a whole number", and lists that as tested.
- **The program gives** a low end of 3.157967714489334e-15, and `interval.contains(0.0)` is false. So a user who asks whether the interval excludes 0 is told that it does.

That happened with 17 of the seeds from 0 to 999, and with none of them for 999 or 1,999 replicates. An end can also be too low. The mean of nine 1s, two -1s and nineteen 0s, with seed 5, 999 replicates and a confidence of 0.99, gets a low end of -1.48e-17, where the fifth least replicate is 0. With 30 distinct records, 9,999 replicates and 0.95, the low end differed from the 250th replicate for 882 of 1,000 seeds.

A fix would change the last digits of some of today's answers, which TICKET.md asked its own change to keep.

### What else was tried
All of it was from a separate program that added the package, and none of it showed a bug.

- 3,000 random studies of single records, clusters and blocks, with and without strata, at scales from 2^-1060 to 2^1010. Optimized, development, JavaScript and WebAssembly builds agreed to the last bit.
- Records that hold maps, sets, trees, functions, slices or borrows, and tiny ones. With a statistic that depends on order, each gave the same replicates as plain Ints did. Records with no fields work too.
- One design shared by 32 tasks, and by 2,000 bootstraps on several cores. The results were those of running alone.
- A million records in up to 500,000 strata or a million clusters, with text, tuple and patterned keys, and in blocks of half the series. Each design and 20 resamples took under a second.
- The fewest replicates that each of seven confidences needs, from 0.9 to 0.999999, and one fewer.
- Coverage for totals, means of means, autocorrelations and 99th percentiles, as below.

### For the owner to decide
Each of these follows README.md and NOTES.md, but could hurt a user, and gives an answer with no refusal. Coverage is of 95% intervals, in 1,000 simulated studies unless it says otherwise.

1. **A statistic that groups by the cluster's key gets too small a bootstrap error.** A hospital that's drawn twice looks like one hospital to it. Patient i of 200 is in hospital i mod 20, and has that outcome. With seed 2027, the mean of the patients has a standard error of 1.30, and the mean of the hospitals' means, which is the same estimate, has 1.01. With 40 equal hospitals, all three bootstrap intervals held the truth in 87% for it, against 95% for the plain mean. The jackknife is right, and so is `singly` on a list of hospitals. README.md doesn't mention this, though hospitals are its main example.
2. **With strata, a statistic that depends on order can get an interval far from its estimate.** The estimate sees the records in their order, and a resample has them stratum by stratum. Record i of 100 is 10 (i mod 2) + (i mod 7), in stratum i mod 2 and circular blocks of 5. The mean of the last 50 is 7.96, and with seed 2027 its percentile interval runs from 12.66 to 13.26. README.md gives the order, but not this result of it.
3. **An autocorrelation's percentile interval held the truth in 42%** of 300 series, and its t interval in 95%. Each had 2,000 records with a lag-one correlation of 0.9, in circular blocks of 50, as the demo's latencies do. BC and BCa refused all 300 with "the bootstrap needs more replicates", and on another such series, a million weren't enough for BC.
4. **A 99th percentile of 100 records was held in 62%** of 300 studies by the percentile interval, and in 86% with 200 records. README.md warns of the jackknife for such a statistic, but not of the bootstrap, and a load tester would ask for it.
5. **Subtracting a total's jackknife bias nearly doubles it.** The sum of 2, 4, 4, 5, 10 is 25, and its `bias` is -20. That's the textbook's formula, but the field's comment says to subtract it.
6. **Rounding a statistic, as README.md advises, can spoil a large jackknife.** Record i of 50,000 is 1e-5 (1 + (i mod 7)), and their mean is 4.0e-5. With `round_to(9)`, its standard error is 24% too large, and its bias is 2.1e-5 where it should be 0.
