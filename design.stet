// The records to resample, and the ways to choose their units.

part of resample

// A copy of the records, and the units in which they're resampled.
pub type Design<T: Copy> {
  pub readonly records: List<T>,
  // The units without strata. Any strata have units of this kind, which are used instead.
  units: Units<T>,
  // There are never fewer than two, so that one stratum gives exactly what none give.
  strata: Strata<T>? = none,
}
  claim @unit_count() >= 2 and @units.fit(@records)
  claim if @strata is some(strata) { strata.divide(@records) }

pub type BlockKind =
  // A block starts at every record, and may wrap around to the first. All records count equally.
  | circular
  // A block starts wherever it fits. None wraps around, so records near the ends are drawn less.
  | moving
  // The series is cut into blocks once, and they're treated as clusters. The last may be short.
  | disjoint

// For independent records. Each is a unit of its own.
pub fn singly<T: Copy>(records: [T]) -> Design<T> fails Problem {
  claim fails == (records.size < 2)
  claim if succeeds { identical(result.records, records) and result.is_single() }

  if records.size < 2 { fail :too_few_units(records.size) }
  Design { records: copy records, units: :single(records.size) }
}

// For two lists that are matched by position, such as readings before and after a treatment. Each
// pair becomes one record, so nothing can separate its halves.
pub fn in_pairs<A: Copy, B: Copy>(first: [A], second: [B]) -> Design<(A, B)> fails Problem {
  claim fails == (first.size != second.size or first.size < 2)
  claim if succeeds { result.records.size == first.size and result.is_single() }
  claim if succeeds {
    every at, pair in result.records { identical(pair, (first[at], second[at])) }
  }

  if first.size != second.size { fail :unmatched_pairs(first.size, second.size) }
  singly(List.filled_by(first.size, position => (first[position], second[position])))
}

// For records that resemble the others in their group, such as patients in one hospital. Records
// with equal keys make one unit, and needn't be next to each other. A resample has as many clusters
// as the original, so its size varies if theirs do.
//
// A statistic that groups by this key takes a cluster that's drawn twice for one, and gets too
// small a bootstrap error. For such a statistic, make each group one record, and use `singly`.
pub fn by_cluster<T: Copy, K: Key + Copy>(records: [T], key: fn(T) -> K) -> Design<T>
    fails Problem {
  claim succeeds == any record in records { key(record) != key(records[0]) }
  claim if succeeds {
    identical(result.records, records) and result.groups_by(records.map(key))
  }

  by_keys(records, records.map(key), none)
}

// For a series in which neighbors resemble each other, such as latencies in the order in which they
// were measured. A unit is `length` consecutive records, which should span that resemblance and
// still be a small part of the series. A block that's more than half of it is refused.
pub fn in_blocks<T: Copy>(series: [T], length: Int, kind: BlockKind = :circular) -> Design<T>
    fails Problem {
  claim succeeds == (1 <= length and 2 * length <= series.size)
  claim if succeeds { identical(result.records, series) }
  claim if succeeds {
    match kind {
      :circular => result.has_blocks(length, series.size)
      :moving => result.has_blocks(length, series.size - length + 1)
      :disjoint => result.groups_by(range_list(0, series.size).map(at => at / length))
    }
  }

  if series.size < 2 { fail :too_few_units(series.size) }

  // A longer block would make every resample much like the series, and intervals far too narrow.
  if not (1 <= length <= series.size / 2) { fail :block_length_out_of_range }

  count = match kind {
    :circular => series.size
    :moving => series.size - length + 1
    :disjoint => return by_keys(series, List.filled_by(series.size, at => at / length), length)
  }

  Design { records: copy series, units: :overlapping(Blocks { length, count }) }
}

fn by_keys<T: Copy, K: Key + Copy>(records: [T], keys: [K], block_length: Int?) -> Design<T>
    fails Problem {
  require records.size == keys.size, (block_length else 1) >= 1
  claim succeeds == any key in keys { key != keys[0] }
  claim if succeeds {
    identical(result.records, records) and result.groups_by(keys)
  }

  claim if succeeds { result.units is :clustered(_, kept) and kept == block_length }

  clusters = Clusters.of(records, keys)
  if clusters.members.size < 2 { fail :too_few_units(clusters.members.size) }
  Design { records: copy records, units: :clustered(clusters, block_length) }
}

// The number of different units that can be drawn or left out.
pub fn Design.unit_count(self) -> Int {
  if @strata is some(strata) { strata.first_unit(strata.list.size) } else { @units.count() }
}

// Returns one resample, whose units are drawn with replacement. With strata, it's a resample of
// the first, then one of the second, and so on.
pub fn Design.draw(self, edit rng: random.Rng) -> List<T> {
  claim @is_resample(result)
  claim @is_drawn_by(result, old rng)
  claim identical(rng, @after_draw(old rng))

  if @strata is some(strata) { strata.draw(edit rng) } else { @units.draw(@records, edit rng) }
}

// Returns the records that aren't in a unit, in their original order. Units count from 0.
pub fn Design.without(self, unit: Int) -> List<T> {
  require 0 <= unit < @unit_count()
  claim identical(result, @deleted_by_hand(unit))

  if @strata is some(strata) {
    strata.without(@records, unit)
  } else {
    @units.without(@records, unit)
  }
}

// Turns `without(unit - 1)` into `without(unit)`.
fn Design.leave_out_next(self, unit: Int, edit rest: List<T>) {
  from self
  require 1 <= unit < @unit_count()
  claim if identical(old rest, @deleted_by_hand(unit - 1)) {
    identical(rest, @deleted_by_hand(unit))
  }

  if @strata is some(strata) {
    strata.leave_out_next(@records, unit, edit rest)
  } else {
    @units.leave_out_next(@records, unit, edit rest)
  }
}

// Returns the statistic of the original records.
fn Design.estimate<T: Copy, E>(self, statistic: fn([T]) -> F64 fails E) -> F64 fails Problem | E {
  estimate = evaluate(statistic, @records)
  if not estimate.is_finite() { fail Problem.estimate_not_finite }
  estimate
}

// Every call of a statistic goes through here, so that claims can count them.
fn evaluate<T: Copy, E>(statistic: fn([T]) -> F64 fails E, sample: [T]) -> F64 fails E {
  statistic(sample)
}
