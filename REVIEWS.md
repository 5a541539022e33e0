# Reviews

## 2027-01-06, of 74509a8

**No bug was found.**

### What was tried
All of it was from a separate program that added the package, and that passed `stet release`.

- 6,000 random studies of up to 40 records: single, in clusters and in each kind of block, with and without strata, with many ties, and at scales of 1e-100 and 1e100. A model in exact fractions, written from NOTES.md, agreed on every jackknife replicate, standard error, bias, acceleration, degrees of freedom, interval and refusal. It took the bootstrap's replicates as given, since the draws are proved.
- t for 4,000 confidences and degrees of freedom, from 1 to a million. Its worst relative error against 40 digits was 1.5e-10.
- README.md's three examples, pairs, borrowed records, text and optional keys, replaced strata, a bootstrap inside a bootstrap, and a statistic that fails.
- Extreme confidences, lengths and counts, ten million replicates that are nearly all ties, and the times of eight designs of 100,000 records.
- Each gap that README.md names. Coverage below is of 95% intervals, in 1,000 simulated studies of normal records.

### For the owner to decide
Each of these follows README.md and NOTES.md, but could hurt a user. The first five come with no refusal.

1. **For a mean over small strata, the t interval is worse than the bootstrap's.** With 20 strata of two records, it held the truth in 76%, and the percentile interval in 82%. With strata of five, that's 90% and 92%. The mean of 1, 3 in one stratum and 11, 13 in another gets a standard error of 0.47, where the textbook's is 0.71. README.md names the limit, but the line above it sends users with few units in a stratum to the t interval.
2. **A short last disjoint block undoes a fixed mix of strata.** Record i of 200 is 10 + (i mod 3) if i < 180, and otherwise 500 + (i mod 7), and those are the two strata. The mean's bootstrap standard error is 0.033 in disjoint blocks of 5, and 1.86 in blocks of 7, where circular blocks of 7 give 0.024. The jackknife's are alike. README.md says that a short block makes the size vary, but not that it can cost this much.
3. **With strata of unequal sizes, the jackknife's bias is off.** Its formula uses the mean excess of all the replicates, and not each stratum's own. The plug-in variance of 2, 4, 4, 5, 10 has a bias of -1.8. Beside a second stratum of 95 records that the statistic ignores, it's -2.205. For the mean of item 2's records in moving blocks of 7, it's 12.1, where the bootstrap's is 0.005.
4. **A median's t interval held the truth in 70%,** with 100 records, and its percentile interval in 96%. For a mean of five clusters of 80, 5, 5, 5 and 5 records, the t interval held it in 88%, against 96% for equal clusters. README.md warns of the median, but not of uneven clusters.
5. **Constant records can get an interval.** Of 47 records that are all 0.1, record i is in cluster i mod 10 and stratum i mod 2. The difference of the strata's means gets a t interval from -3.1e-17 to 3.1e-17, and all three of the bootstrap's. README.md says to round such a statistic.
6. **Records that vary can be refused as constant.** The mean of the 20,000 times 1.8e9 + (i mod 3) gets no t interval, since "the statistic is the same on every replicate". Taking 1.8e9 off first mends it, as README.md says, but the sentence doesn't point there.
7. **Many small clusters or strata slow the jackknife.** For 100,000 records that each hold a text, it took 14 s singly, 65 s in clusters of two and 99 s in strata of two. Resampling their positions took 8 s and 12 s.
8. **README.md says that any interval tends to be too narrow if blocks are much of the series.** The t interval of circular or moving blocks is too wide there. With 100 independent records in blocks of 33, it held the truth in 99%, and in blocks of 50, every time.
