import random
import resample
import ./helpers { fingerprint, mean, numbered, plug_in_variance, skewness, spatial_scores }

// With so few hospitals, generated clusters are uneven and interleaved.
type Hospital = north | south | east | west

fn in_order_of_appearance(hospitals: [Hospital]) -> List<Hospital> {
  var seen = List<Hospital>()
  for hospital in hospitals { seen.push_unique(hospital) }
  seen
}

test "a resample is as many whole clusters as there are" (start: List<Hospital>, seed: u64) {
  hospitals = start + [Hospital.west, :north]
  patients = numbered(hospitals.size)
  names = in_order_of_appearance(hospitals)

  var by_hand = random.new(seed), expected = List<Int>()
  for _ in names {
    picked = names[by_hand.below(names.size)]
    expected.extend(patients.filter(patient => hospitals[patient] == picked))
  }

  var rng = random.new(seed)
  design = resample.by_cluster(patients, patient => hospitals[patient])
  expect design.bootstrap(fingerprint, edit rng, replicates: 2).replicates[0]
    == fingerprint(expected)
}

test "the replicates are what deleting each cluster by hand gives" (start: List<Hospital>) {
  hospitals = start + [Hospital.west, :north]
  patients = numbered(hospitals.size)
  expected = in_order_of_appearance(hospitals)
    .map(closed => fingerprint(patients.filter(patient => hospitals[patient] != closed)))

  jackknife = resample.by_cluster(patients, patient => hospitals[patient]).jackknife(fingerprint)
  expect jackknife.estimate == fingerprint(patients)
  expect jackknife.replicates == expected
}

data Score { school: Text, points: F64 }

fn mean_points(scores: [Score]) -> F64 { mean(scores.map(score => score.points)) }

test "repeating each record inside its cluster doesn't shrink the standard error" {
  scores = List.filled_by(78, i => Score { school: "no. {i % 26}", points: spatial_scores[i % 26] })
  design = resample.by_cluster(scores, score => score.school)
  expect design.unit_count() == 26

  standard_error = design.jackknife(mean_points).standard_error
  expect standard_error.is_near((plug_in_variance(spatial_scores) / 25.0).sqrt(), 1e-12)
}

test "uneven clusters count equally in the jackknife's error, bias and acceleration" {
  design = each(
    resample.by_cluster(spatial_scores, score => (score / 10.0).to_int_clamped()),
    resample.in_blocks(spatial_scores, 6, :disjoint),
  )

  jackknife = design.jackknife(plug_in_variance)
  expect jackknife.replicates.size == 5

  // These are Tukey's pseudovalues, which the package never works out.
  pseudovalues = jackknife.replicates.map(replicate => 5.0 * jackknife.estimate - 4.0 * replicate)
  expect jackknife.standard_error.is_near((plug_in_variance(pseudovalues) / 4.0).sqrt(), 1e-10)
  expect (jackknife.estimate - jackknife.bias).is_near(mean(pseudovalues), 1e-10)
  expect jackknife.acceleration is some(acceleration)
    and acceleration.is_near(skewness(pseudovalues) / (5.0).sqrt() / 6.0, 1e-12)
}

test "fewer than two clusters are refused, however many records there are" {
  expect resample.by_cluster(numbered(50), _ => "one hospital") fails :too_few_units(1)
  expect resample.by_cluster(numbered(0), id => id) fails :too_few_units(0)
}

test "a statistic that groups by hospital only gets the right error if each is one record" {
  // A patient's outcome is also the number of their hospital.
  by_hospital = resample.by_cluster(List.filled_by(200, i => i % 20), hospital => hospital)
  expect bootstrap_error(by_hospital, sample => mean(sample.map(outcome => F64(outcome))))
    == "1.29940"
  expect bootstrap_error(
    by_hospital,
    sample => mean(Set.of(sample).keys().map(outcome => F64(outcome))),
  ) == "1.01172"

  hospitals = resample.singly(List.filled_by(20, hospital => List.filled(10, F64(hospital))))
  expect bootstrap_error(hospitals, sample => mean(sample.map(outcomes => mean(outcomes))))
    == "1.29940"
}

fn bootstrap_error<T: Copy>(design: resample.Design<T>, statistic: fn([T]) -> F64) -> Text {
  var rng = random.new(2027)
  design.bootstrap(statistic, edit rng).standard_error.to_fixed(5)
}
