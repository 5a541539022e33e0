import random
import resample { Design }
import ./helpers { fingerprint, mean, plug_in_variance, spatial_scores }

type Scheme = singly | clusters | circular | moving | disjoint

fn design_for(scheme: Scheme) -> Design<F64> {
  match scheme {
    :singly => resample.singly(spatial_scores)
    :clusters => resample.by_cluster(spatial_scores, score => "scored {score}")
    :circular => resample.in_blocks(spatial_scores, 3, :circular)
    :moving => resample.in_blocks(spatial_scores, 3, :moving)
    :disjoint => resample.in_blocks(spatial_scores, 3, :disjoint)
  }
}

// The standard error, and the ends of the percentile, BC and BCa intervals.
fn results(scheme: Scheme, seed: u64) -> List<F64> {
  var rng = random.new(seed)
  design = design_for(scheme)
  bootstrap = design.bootstrap(plug_in_variance, edit rng, replicates: 500)
  intervals = [
    bootstrap.percentile_interval(0.8),
    bootstrap.bias_corrected_interval(0.8),
    bootstrap.bca_interval(design.jackknife(plug_in_variance), 0.8),
  ]

  [bootstrap.standard_error].list() + intervals.flat_map(ends => [ends.low, ends.high].list())
}

test "the same seed repeats every interval, and another seed doesn't" (scheme: Scheme, seed: u64) {
  first = results(scheme, seed)
  expect results(scheme, seed ^ 1) != first
  expect results(scheme, seed) == first
}

// These were recorded from the package. If one changes, users can no longer repeat their results.
test "a seed's results stay the same from one version to the next" {
  expect Scheme.all.map(scheme => results(scheme, 2027)) == [
    [
      39.83179229062124, 115.58476331360947, 222.7397928994083, 120.88662525108434,
      232.46075791065678, 124.26970309599704, 234.64156450568044,
    ],
    [
      43.81745984701151, 107.86910416666673, 222.06187378838888, 126.15498838329437,
      245.80025064761617, 130.05019467077213, 254.32180292369588,
    ],
    [
      42.448164760994004, 109.49008875739644, 218.81153846153842, 109.85950942039644,
      220.0295150273728, 115.52189213867456, 229.3945001312012,
    ],
    [
      39.20780944055836, 114.0717455621302, 216.51789940828402, 125.84655954849853,
      227.93810584528848, 132.0107961865503, 231.58034124094678,
    ],
    [
      40.25689439847594, 109.97899408284025, 217.12636488340195, 114.5180202312279,
      223.31449016406032, 121.20073355981346, 235.24234668477368,
    ],
  ]
}

// Changes with any bit of a draw, a replicate, a standard error or the t interval.
fn digest(design: Design<F64>) -> F64 {
  var rng = random.new(2027)
  bootstrap = design.bootstrap(plug_in_variance, edit rng, replicates: 500)
  jackknife = design.jackknife(plug_in_variance)
  interval = jackknife.t_interval()
  values = bootstrap.replicates
    + jackknife.replicates
    + design.draw(edit rng)
    + [bootstrap.standard_error, jackknife.standard_error, interval.low, interval.high]
  fingerprint(values.map(value => Int(value.bits() % 1_000_000_007)))
}

// These were recorded from the package too.
test "so do draws, replicates, standard errors and t intervals, with and without strata" {
  designs = Scheme.all.map(design_for)
  expect designs.map(design => digest(design))
    == [829153836.0, 306239880.0, 800290225.0, 543887077.0, 142906364.0]
  expect designs.map(design => digest(design.within_strata(score => score < 30.0)))
    == [857985796.0, 252192433.0, 407326202.0, 136582123.0, 804229451.0]
}

test "so does each of the jackknife's formulas, with and without strata" {
  plain = resample.in_blocks([2.0, 4.0, 4.0, 5.0, 10.0, 21.0, 22.0, 26.0, 37.0], 2, :moving)
  stratified = plain.within_strata(record => record < 20.0)
  (design, standard_error, bias, acceleration, degrees) = each(
    (plain, 153.13564824343587, 47.323522927689595, 0.02106714824312056, 3.5),
    (stratified, 33.58146599528283, 34.64506172839507, 0.04752965569766653, 2.0161791847492103),
  )

  jackknife = design.jackknife(sample => mean(sample) * mean(sample))
  expect jackknife.standard_error == standard_error and jackknife.bias == bias
  expect jackknife.acceleration == acceleration and jackknife.degrees_of_freedom == degrees
}
