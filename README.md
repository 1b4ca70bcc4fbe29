# runstats
Mergeable running statistics: the mean, variance, skewness, covariance and fitted line of a stream, in constant space.
