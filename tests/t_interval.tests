// The jackknife's t interval.
import resample { BlockKind }
import ./examples { Patient, arm_difference, hospital_trial, series_difference, series_in_blocks }
import ./helpers { mean, numbered, plug_in_variance, split_means }
import ./results { degrees_of, ends }
import ./scripted { jackknife_of, jackknife_of_strata }

const five = [2.0, 4.0, 4.0, 5.0, 10.0]
const first_list: List<F64> = [0.7, -1.6, -0.2, -1.2, -0.1, 3.4, 3.7, 0.8, 0.0, 2.0]
const second_list: List<F64> = [1.9, 0.8, 1.1, 0.1, -0.1, 4.4, 5.5, 1.6, 4.6, 3.4]

test "a mean gets the textbook's interval, with no further evaluation" {
  var evaluations = 0
  jackknife = resample.singly(five).jackknife(sample => {
    evaluations += 1
    mean(sample)
  })

  expect jackknife.degrees_of_freedom == 4.0
  expect ends(jackknife.t_interval(), 5) == "1.27501 to 8.72499"
  expect ends(jackknife.t_interval(0.5), 5) == "4.00625 to 5.99375"
  expect ends(jackknife.t_interval(0.99), 5) == "-1.17704 to 11.17704"
  expect evaluations == 6
}

test "a confidence has to be between 0 and 1, whatever the replicates are" {
  jackknife = resample.singly(each(five, [3.0; 5])).jackknife(mean)
  expect jackknife.t_interval(each(0.0, 1.0, 95.0, -0.5, F64.nan())) fails :confidence_out_of_range
}

test "the bias isn't subtracted, and a variance's interval may go below 0" {
  jackknife = resample.singly(five).jackknife(plug_in_variance)
  expect jackknife.estimate == 7.2
  expect ends(jackknife.t_interval(), 4) == "-9.2403 to 23.6403"
}

test "two records have one degree of freedom" {
  jackknife = resample.singly([1.0, 3.0]).jackknife(mean)
  expect jackknife.degrees_of_freedom == 1.0
  expect ends(jackknife.t_interval(), 4) == "-10.7062 to 14.7062"
  expect ends(jackknife.t_interval(0.999999), 0) == "-636618 to 636622"
}

test "10,001 records have 10,000 degrees of freedom" {
  jackknife = resample.singly(numbered(10_001).map(number => F64(number))).jackknife(mean)
  expect jackknife.degrees_of_freedom == 10_000.0
  expect ends(jackknife.t_interval(), 3) == "4943.408 to 5056.592"
}

test "pairs get the paired t interval" {
  jackknife = resample.in_pairs(first_list, second_list)
    .jackknife(pairs => mean(pairs.map(((first, second)) => second - first)))
  expect jackknife.degrees_of_freedom == 9.0
  expect ends(jackknife.t_interval(), 5) == "0.70011 to 2.45989"
}

test "two strata of single records get Welch's interval" {
  patients = first_list.map(outcome => Patient { hospital: 0, outcome })
    + second_list.map(outcome => Patient { hospital: 1, outcome })
  design = resample.singly(patients).within_strata(patient => patient.arm())
  jackknife = design.jackknife(arm_difference)
  expect degrees_of(jackknife).to_fixed(5) == "17.77647"
  expect ends(jackknife.t_interval(), 5) == "-0.20548 to 3.36548"
}

test "an overall mean of small strata gets the textbook's error once their weights are fixed" {
  design = resample.singly([1.0, 3.0, 11.0, 13.0]).within_strata(record => record < 10.0)
  expect design.jackknife(mean).standard_error.to_fixed(5) == "0.47140"

  weighted = design.jackknife(sample => {
    (first, second) = split_means(sample, 10.0)
    0.5 * first + 0.5 * second
  })

  expect weighted.estimate == 7.0 and weighted.standard_error.to_fixed(5) == "0.70711"
  expect ends(weighted.t_interval(), 5) == "3.95757 to 10.04243"
}

test "hospitals, with and without strata" {
  design = hospital_trial()
  plain = design.jackknife(arm_difference)
  expect plain.degrees_of_freedom == 9.0
  expect ends(plain.t_interval(), 4) == "-33.7202 to 49.4013"

  stratified = design.within_strata(patient => patient.arm()).jackknife(arm_difference)
  expect degrees_of(stratified).to_fixed(5) == "7.58942"
  expect ends(stratified.t_interval(), 4) == "-32.4736 to 48.1547"
}

test "a mean in each kind of block" {
  (kind, expected_degrees, expected_ends) = each(
    (BlockKind.circular, 8.0 / 3.0, "3.2232 to 10.7768"),
    (BlockKind.moving, 8.0 / 3.0, "3.2416 to 10.7584"),
    (BlockKind.disjoint, 3.0, "2.9268 to 11.0732"),
  )

  series = [3, 5, 4, 8, 9, 7, 12, 10, 6, 5, 8].map(record => F64(record))
  jackknife = resample.in_blocks(series, 3, kind).jackknife(mean)
  expect jackknife.degrees_of_freedom == expected_degrees
  expect ends(jackknife.t_interval(), 4) == expected_ends
}

test "a difference of means in each kind of block, within strata" {
  (kind, expected_degrees, expected_ends) = each(
    (BlockKind.circular, "3.8499", "92.2879 to 105.7121"),
    (BlockKind.moving, "3.7958", "92.1231 to 105.8769"),
    (BlockKind.disjoint, "4.8194", "92.2150 to 105.7850"),
  )

  jackknife = series_in_blocks(2, kind).jackknife(series_difference)
  expect degrees_of(jackknife).to_fixed(4) == expected_degrees
  expect ends(jackknife.t_interval(), 4) == expected_ends
}

test "replicates that count as equal give no interval" {
  expect resample.singly([3.0; 5]).jackknife(mean).t_interval() fails :no_variation
  expect jackknife_of(1.0, [1.0, 1.0 + 0.9e-12]).t_interval() fails :no_variation
  expect jackknife_of(1.0, [1.0, 1.0 + 1.1e-12]).t_interval().high > 1.0

  in_strata = resample.singly(numbered(6)).within_strata(record => record % 2)
  expect in_strata.jackknife(_ => 3.0).t_interval() fails :no_variation
}

test "replicates that only differ between strata give no interval" {
  jackknife = jackknife_of_strata(2.6, [3.0, 3.0, each(3.0, 3.0 + 1e-15)], [2.0, 2.0])
  expect jackknife.t_interval() fails :flat_jackknife
}

test "an interval that's too large for a float is refused" {
  top = F64.max_value()
  expect jackknife_of(0.0, [top, -top, top, -top])
    .t_interval(each(1e-300, 0.95)) fails :interval_not_finite

  // Only one end overflows here.
  near_the_limit = jackknife_of(each(0.9, -0.9) * top, [0.0, 0.1 * top])
  expect near_the_limit.t_interval(0.95) fails :interval_not_finite
  expect near_the_limit.t_interval(0.5).contains(near_the_limit.estimate)
}
