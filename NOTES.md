# Notes

## Open questions
- "Bias-corrected" may mean Efron's BC interval or his BCa interval, so both are offered. BCa takes a jackknife as an argument, so that its extra evaluations of the statistic are never hidden.
- "Matched pairs" is read as two lists that are matched by position. Pairs that are rows of one list, with an id in common, are clusters of two.

## Rules that must always hold
1. The same records and random numbers give me the same intervals, to the last bit.
2. A cluster is drawn or left out whole, wherever its records are in my list.
3. The two halves of a pair stay together.
4. The jackknife gives what I'd get by deleting each unit by hand and recomputing.
5. Each replicate costs one evaluation of my statistic, and the estimate costs one more.
6. A block's records are consecutive, and stay in their order. Only a circular block goes on from the last record to the first.
7. If my data can't support an answer, I'm told why, and never handed a NaN or a made-up interval.
