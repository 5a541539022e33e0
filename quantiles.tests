import random
import sorted

// `sorted.quantiles` only gets the rank's neighbors, since among more values its position would be
// rounded.
fn agrees_with_sorted(values: [F64], position: F64) -> Bool {
  rank = 1.0 + position * F64(values.size - 1)
  in_order = values.sorted()
  neighbors = [rank.floor(), rank.ceil()].map(
    whole => in_order[(whole.to_int() else panic("a rank is finite")) - 1]
  )
  sorted.quantiles(neighbors, [rank - rank.floor()]) is some([expected])
    and Ascending.of(values).at(rank) == expected
}

test "quantiles are exactly those of `sorted.quantiles`" (seed: u64) {
  var rng = random.new(seed)
  values = List.filled_by(each(2, 3, 39, 1000), _ => rng.normal().round_to(rng.between(0, 15)))
  for step in 0..=38 {
    expect agrees_with_sorted(values, F64(step) / 38.0)
    expect agrees_with_sorted(values, rng.float())
  }
}

test "they agree at the extremes of the floats too" (step: u8) {
  top = F64.max_value()
  tiny = (0.0).nextafter(1.0)
  extremes = [-top, -top / 3.0, -1.0, -3.0 * tiny, 0.0, tiny, 1.0, (1.0).nextafter(2.0), top]
  for a in extremes {
    for b in extremes { expect agrees_with_sorted([a, b], F64(step) / 255.0) }
  }
}

test "a zero keeps its sign" {
  rank = each(1.0, 1.25, 1.5, 1.75, 2.0)
  expect Ascending.of([-0.0, -0.0]).at(rank).bits() == (-0.0).bits()
  expect Ascending.of([-1.0, -0.0, 1.0]).at(2.0).bits() == (-0.0).bits()
}
