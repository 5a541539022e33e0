import resample
import ./helpers { fingerprint, mean, numbered, plug_in_variance, spatial_scores }
import ./scripted { jackknife_of }

test "the replicates are what deleting each record by hand gives" {
  records = numbered(each(2..12))
  jackknife = resample.singly(records).jackknife(fingerprint)
  expect jackknife.estimate == fingerprint(records)
  expect jackknife.replicates
    == records.map(deleted => fingerprint(records.filter(record => record != deleted)))
}

test "a mean gets its textbook standard error, and no bias" {
  jackknife = resample.singly(spatial_scores).jackknife(mean)
  expect jackknife.standard_error.is_near((plug_in_variance(spatial_scores) / 25.0).sqrt(), 1e-12)
  expect jackknife.bias.is_near(0.0, 1e-12)
}

test "removing the bias from the plug-in variance gives the unbiased one" {
  jackknife = resample.singly(spatial_scores).jackknife(plug_in_variance)
  expect (jackknife.estimate - jackknife.bias).is_near(jackknife.estimate * 26.0 / 25.0, 1e-10)
}

test "a total gets a large bias, though it has none, since each replicate lacks a record" {
  jackknife = resample.singly([2.0, 4.0, 4.0, 5.0, 10.0]).jackknife(sample => sample.sum())
  expect jackknife.estimate == 25.0
  expect jackknife.standard_error.to_fixed(5) == "5.36656"
  expect jackknife.bias.to_fixed(5) == "-20.00000"
}

test "without strata, there's one degree of freedom fewer than the units that cover the records" {
  records = numbered(10)
  (design, degrees) = each(
    (resample.singly(records), 9.0),
    (resample.by_cluster(records, record => record % 3), 2.0),
    (resample.in_blocks(records, 4, :circular), 1.5),
    (resample.in_blocks(records, 4, :moving), 1.5),
    (resample.in_blocks(records, 4, :disjoint), 2.0),
  )

  expect design.jackknife(fingerprint).degrees_of_freedom == degrees
  expect design.jackknife(_ => 7.0).degrees_of_freedom == degrees
}

test "the jackknife evaluates the statistic once for each unit, and once for the estimate" {
  var evaluations = 0
  _ = resample.singly(spatial_scores).jackknife(sample => {
    evaluations += 1
    mean(sample)
  })

  expect evaluations == 27
}

test "a caller can compare two jackknives" {
  design = resample.by_cluster(spatial_scores, score => score < 30.0)
  expect design.jackknife(mean) == design.jackknife(mean)
  expect design.jackknife(mean) != design.jackknife(plug_in_variance)
}

test "records may borrow their text" {
  words = "a bb cccccc".words().list()
  jackknife = resample.singly(words).jackknife(sample => F64(sample.sum(word => word.size)))
  expect jackknife.replicates == [8.0, 7.0, 3.0]
}

test "fewer than two records are refused" {
  count = each(0, 1)
  expect resample.singly(numbered(count)) fails :too_few_units(found) and found == count
}

test "a statistic that isn't finite is reported, with the unit that was left out" {
  design = resample.singly([0.0, 0.0, 5.0])
  expect design.jackknife(_ => each(F64.nan(), F64.infinity())) fails :estimate_not_finite
  expect design.jackknife(sample => 1.0 / mean(sample)) fails :replicate_not_finite(2)

  bad = each(F64.nan(), -F64.infinity())
  expect jackknife_of(1.0, [1.0, bad, 1.0]) fails :replicate_not_finite(1)
}

data TooShort {}

test "a statistic's own failure reaches the caller of the jackknife" {
  design = resample.singly([1, 2, 3])
  expect design.jackknife(sample => if sample.size < 3 {
    fail TooShort {}
  } else {
    1.0
  }) fails TooShort {}
}
