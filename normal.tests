test "both functions agree with values that mpmath worked out to 40 digits" {
  (probability, z) = each(
    (5e-17, -8.3047854251941136),
    (1e-9, -5.9978070150076869),
    (0.001, -3.0902323061678135),
    (0.025, -1.9599639845400542),
    (0.3, -0.52440051270804078),
    (0.4999, -0.0002506628300880351),
    (0.5, 0.0),
    (0.975, 1.9599639845400542),
  )

  expect quantile(probability).is_near(z, 1e-14)
  expect (cumulative(z) / probability).is_near(1.0, 1e-13)
}
