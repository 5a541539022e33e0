// How the records are divided into the units that are drawn or left out.

part of resample

// A copy of the records, and the units in which they're resampled.
pub type Design<T: Copy> { pub readonly records: List<T> }

// For independent records. Each is a unit of its own.
pub fn singly<T: Copy>(records: [T]) -> Design<T> fails Problem {
  if records.size < 2 { fail :too_few_units(records.size) }
  Design { records: copy records }
}

// For two lists that are matched by position, such as readings before and after a treatment. Each
// pair becomes one record, so nothing can separate its halves.
pub fn in_pairs<A: Copy, B: Copy>(first: [A], second: [B]) -> Design<(A, B)> fails Problem {
  if first.size != second.size { fail :unmatched_pairs(first.size, second.size) }
  singly(List.filled_by(first.size, position => (first[position], second[position])))
}

// The number of different units that can be drawn or left out.
pub fn Design.unit_count(self) -> Int { @records.size }

// Returns one resample, whose units are drawn with replacement.
pub fn Design.draw(self, edit rng: random.Rng) -> List<T> {
  List.filled_by(@records.size, _ => @records[rng.below(@records.size)])
}

// Returns the records that aren't in a unit, in their original order. Units count from 0.
pub fn Design.without(self, unit: Int) -> List<T> {
  require 0 <= unit < @unit_count()

  @records[..unit] + @records[unit + 1..]
}

// Returns the statistic of the original records.
fn Design.estimate<T: Copy, E>(self, statistic: fn([T]) -> F64 fails E) -> F64 fails Problem | E {
  estimate = statistic(@records)
  if not estimate.is_finite() { fail Problem.estimate_not_finite }
  estimate
}
