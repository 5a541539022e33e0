// Compares t intervals with the textbook's, on generated records. The model works from the records
// and Student's density, and has no jackknife or incomplete beta function.
import math
import resample { Interval }
import ./helpers { difference, mean, plug_in_variance }

// The squared standard error of the values' mean.
fn variance_of_mean(values: [F64]) -> F64 { plug_in_variance(values) / F64(values.size - 1) }

// The probability between -t and t, by Simpson's rule. Putting √degrees sinh(u) for the variable
// makes the density proportional to cosh(u)^-degrees.
fn probability_within(t: F64, degrees: F64) -> F64 {
  step = (t / degrees.sqrt()).asinh() / 1000.0
  var total = 0.0
  for at in 0..=1000 {
    weight = if at == 0 or at == 1000 { 1.0 } else if at % 2 == 1 { 4.0 } else { 2.0 }
    total += weight * (F64(at) * step).cosh().pow(-degrees)
  }

  gammas = ((degrees + 1.0) / 2.0).ln_gamma() - (degrees / 2.0).ln_gamma()
  2.0 * total * step / 3.0 * gammas.exp() / math.pi.sqrt()
}

// The confidence that the textbook gives to an interval, which has to be centered on the estimate.
fn confidence_of(interval: Interval, estimate: F64, variance: F64, degrees: F64) -> F64 {
  margin = (interval.high - interval.low) / 2.0
  expect (interval.low + margin).is_near(estimate, 1e-9)
  probability_within(margin / variance.sqrt(), degrees)
}

// At least two values that differ, from an offset up.
fn varied(extra: [u8], offset: F64) -> List<F64> {
  ([u8(0), 1].list() + extra).map(value => F64(value) + offset)
}

test "a mean's interval is the textbook's" (extra: List<u8>) {
  values = varied(extra, 0.0)
  jackknife = resample.singly(values).jackknife(mean)
  for confidence in [0.1, 0.5, 0.95, 0.999] {
    interval = jackknife.t_interval(confidence)
    expect confidence_of(interval, mean(values), variance_of_mean(values), F64(values.size - 1))
      .is_near(confidence, 1e-9)
  }
}

test "the interval for a difference of means is Welch's" (extra_a: List<u8>, extra_b: List<u8>) {
  (a, b) = (varied(extra_a, 0.0), varied(extra_b, 256.0))
  (of_a, of_b) = (variance_of_mean(a), variance_of_mean(b))
  degrees = (of_a + of_b).powi(2) / (of_a * of_a / F64(a.size - 1) + of_b * of_b / F64(b.size - 1))

  design = resample.singly(a + b).within_strata(value => value < 256.0)
  jackknife = design.jackknife(sample => difference(sample, 256.0))
  expect jackknife.degrees_of_freedom is some(found) and (found / degrees).is_near(1.0, 1e-9)
  for confidence in [0.1, 0.5, 0.95, 0.999] {
    interval = jackknife.t_interval(confidence)
    expect confidence_of(interval, mean(b) - mean(a), of_a + of_b, degrees)
      .is_near(confidence, 1e-9)
  }
}
