import resample
import ./helpers { numbered }
import ./scripted { bootstrap_in, jackknife_in, jackknife_of }

test "finite replicates of any size never give a NaN" (estimate: F64, values: List<F64>) {
  replicates = values.filter(value => value.is_finite())
  if not estimate.is_finite() or replicates.size < 2 { return }
  design = resample.singly(numbered(replicates.size))

  jackknife = jackknife_in(design, estimate, replicates)
  expect jackknife.standard_error >= 0.0 and not jackknife.bias.is_nan()
  if jackknife.acceleration is some(acceleration) { expect acceleration.abs() <= 1.0 / 6.0 }

  bootstrap = bootstrap_in(design, estimate, replicates)
  expect bootstrap.standard_error >= 0.0 and not bootstrap.bias.is_nan()

  interval = bootstrap.bca_interval(jackknife, 0.2) catch _ { return }
  expect interval.low.is_finite() and interval.high.is_finite() and interval.low <= interval.high
}

test "a t interval is finite, and widens with the confidence" (estimate: F64, values: List<F64>) {
  replicates = values.filter(value => value.is_finite())
  if not estimate.is_finite() or replicates.size < 2 { return }
  jackknife = jackknife_of(estimate, replicates)

  var narrower = resample.Interval { low: estimate, high: estimate }
  for confidence in [(1.0).ldexp(-1074), 1e-9, 0.5, 0.95, (1.0).nextafter(0.0)] {
    interval = jackknife.t_interval(confidence) catch problem {
      expect problem is :no_variation | :interval_not_finite
      return
    }

    expect interval.low.is_finite() and interval.high.is_finite()
    expect interval.contains(narrower.low) and interval.contains(narrower.high)
    narrower = interval
  }
}

test "a standard error that's too large for a float is infinite" {
  top = F64.max_value()
  expect jackknife_of(0.0, [top, -top, top, -top]).standard_error == F64.infinity()
}
