import math

test "t agrees with values that mpmath worked out to 40 digits" {
  (degrees, tail, t) = each(
    (1.0, 0.25, 1.0),
    (1.0, 5e-7, 636619.7723670578),
    (1.0, 5e-17, 6366197723675814.0),
    (1.0001, 0.025, 12.70320282045148),
    (1.5, 5e-7, 8285.391195025039),
    (8.0 / 3.0, 0.025, 3.419769689613013),
    (4.0, 0.4999, 0.0002666666706172547),
    (4.0, 0.25, 0.7406970841126826),
    (4.0, 0.005, 4.604094871349993),
    (17.77647, 0.025, 2.102817271782624),
    (30.0, 0.05, 1.697260886593958),
    (30.0, 5e-17, 16.68622165661543),
    (1000.0, 0.04, 1.752466969849361),
    (1000.0, 5e-7, 4.922289523429588),
    (99999.0, 0.25, 0.6744922035778261),
    (99999.0, 0.04, 1.750703862527693),
    (99999.0, 5e-7, 4.891943343763957),
    (100001.0, 0.25, 0.6744922035287588),
    (100001.0, 5e-7, 4.891943337666326),
    (100001.0, 5e-17, 8.306238329407833),
    (1e9, 0.025, 1.959963986912325),
    (1e15, 5e-7, 4.891638475698621),
  )

  expect (critical_value(tail, degrees) / t).is_near(1.0, 1e-9)
}

test "t agrees with the closed forms for one and two degrees of freedom" {
  tail = 0.49 * (0.7).powi(each(0..104))
  one = 1.0 / (math.pi * tail).tan()
  two = (1.0 - 2.0 * tail) / (2.0 * tail * (1.0 - tail)).sqrt()
  expect (critical_value(tail, 1.0) / one).is_near(1.0, 1e-12)
  expect (critical_value(tail, 2.0) / two).is_near(1.0, 1e-12)
}

test "t falls toward the normal quantile as the degrees of freedom grow" {
  tail = each(0.25, 0.04, 0.025, 5e-7, 5e-17)
  values = List.filled_by(120, step => critical_value(tail, (1.2).powi(step)))
  for step in 1..values.size { expect values[step] < values[step - 1] }
  expect values[values.size - 1].is_near(-normal.quantile(tail), 1e-7)
}

test "half of the distribution is above 0" {
  expect 0.0 <= critical_value(0.5, each(1.0, 2.5, 1e5, 1e6)) < 1e-15
}
