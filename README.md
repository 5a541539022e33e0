# resample

Bootstrap and jackknife resampling: standard errors and confidence intervals for any statistic.
