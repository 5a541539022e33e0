// The records to resample, and the ways to choose their units.

part of resample

// A copy of the records, and the units in which they're resampled.
pub type Design<T: Copy> {
  pub readonly records: List<T>,
  kind: DesignKind,
  // The units of all the records, without strata. A design with strata only keeps them to go back
  // to, if it's later given just one stratum.
  plain_units: Units<T>,
  // There are never fewer than two, so that one stratum gives exactly what none give.
  strata: Strata<T>? = none,
}
  claim @unit_count() >= 2 and @plain_units.fit(@records)
  claim @kind.gives(@records.size, @plain_units)
  claim if @strata is some(strata) { strata.divide(@records) }

// How the user asked for the records to be divided into units. Each stratum is divided in this way.
type DesignKind =
  | singly
  // It holds the number of each record's cluster.
  | by_cluster(Frozen<List<Int>>)
  | in_blocks(BlockRule)

type BlockRule { length: Int, kind: BlockKind } where length >= 1

pub type BlockKind =
  // A block starts at every record, and may wrap around to the first. All records count equally.
  | circular
  // A block starts wherever it fits. None wraps around, so records near the ends are drawn less.
  | moving
  // The series is cut into blocks once, and they're treated as clusters. The last may be short.
  | disjoint

// For independent records. Each is a unit of its own.
pub fn singly<T: Copy>(records: [T]) -> Design<T> fails Problem {
  claim fails == (records.size < 2)
  claim if succeeds { identical(result.records, records) and result.is_single() }

  if records.size < 2 { fail :too_few_units(records.size) }
  Design { records: copy records, kind: :singly, plain_units: :single(records.size) }
}

// For two lists that are matched by position, such as readings before and after a treatment. Each
// pair becomes one record, so nothing can separate its halves.
pub fn in_pairs<A: Copy, B: Copy>(first: [A], second: [B]) -> Design<(A, B)> fails Problem {
  claim fails == (first.size != second.size or first.size < 2)
  claim if succeeds { result.records.size == first.size and result.is_single() }
  claim if succeeds {
    every at, pair in result.records { identical(pair, (first[at], second[at])) }
  }

  if first.size != second.size { fail :unmatched_pairs(first.size, second.size) }
  singly(List.filled_by(first.size, position => (first[position], second[position])))
}

// For records that resemble the others in their group, such as patients in one hospital. Records
// with equal keys make one unit, and needn't be next to each other. A resample has as many clusters
// as the original, so its size varies if theirs do.
//
// A statistic that groups by this key takes a cluster that's drawn twice for one, and gets too
// small a bootstrap error. For such a statistic, make each group one record, and use `singly`.
pub fn by_cluster<T: Copy, K: Key + Copy>(records: [T], key: fn(T) -> K) -> Design<T>
    fails Problem {
  claim succeeds == any record in records { key(record) != key(records[0]) }
  claim if succeeds {
    identical(result.records, records) and result.groups_by(records.map(key))
  }

  by_keys(records, records.map(key))
}

// For a series in which neighbors resemble each other, such as latencies in the order in which they
// were measured. A unit is `length` consecutive records, which should span that resemblance and
// still be a small part of the series. A block that's more than half of it is refused.
pub fn in_blocks<T: Copy>(series: [T], length: Int, kind: BlockKind = :circular) -> Design<T>
    fails Problem {
  claim succeeds == (1 <= length and 2 * length <= series.size)
  claim if succeeds { identical(result.records, series) }
  claim if succeeds {
    match kind {
      :circular => result.has_blocks(length, series.size)
      :moving => result.has_blocks(length, series.size - length + 1)
      :disjoint => result.groups_by(range_list(0, series.size).map(at => at / length))
    }
  }

  if series.size < 2 { fail :too_few_units(series.size) }

  // A longer block would make every resample much like the series, and the bootstrap's intervals
  // far too narrow.
  if not (1 <= length <= series.size / 2) { fail :block_length_out_of_range }

  plain_units: Units<T> = match kind {
    :circular => :overlapping(Blocks { length, count: series.size })
    :moving => :overlapping(Blocks { length, count: series.size - length + 1 })
    :disjoint => :clustered(Clusters.of(series, List.filled_by(series.size, at => at / length)))
  }

  Design { records: copy series, kind: :in_blocks(BlockRule { length, kind }), plain_units }
}

fn by_keys<T: Copy, K: Key + Copy>(records: [T], keys: [K]) -> Design<T> fails Problem {
  require records.size == keys.size
  claim succeeds == any key in keys { key != keys[0] }
  claim if succeeds {
    identical(result.records, records) and result.groups_by(keys)
  }

  claim if succeeds { result.kind is :by_cluster(_) }

  clusters = Clusters.of(records, keys)
  if clusters.members.size < 2 { fail :too_few_units(clusters.members.size) }
  Design {
    records: copy records,
    kind: :by_cluster(clusters.labels),
    plain_units: :clustered(clusters),
  }
}

// The number of different units that can be drawn or left out.
pub fn Design.unit_count(self) -> Int {
  if @strata is some(strata) { strata.first_unit(strata.list.size) } else { @plain_units.count() }
}

// Returns one resample, whose units are drawn with replacement. With strata, it's a resample of
// the first, then one of the second, and so on.
pub fn Design.draw(self, edit rng: random.Rng) -> List<T> {
  claim @is_resample(result)
  claim @is_drawn_by(result, old rng)
  claim identical(rng, @after_draw(old rng))

  if @strata is some(strata) {
    strata.draw(edit rng)
  } else {
    @plain_units.draw(@records, edit rng)
  }
}

// Returns the records that aren't in a unit, in their original order. Units count from 0.
pub fn Design.without(self, unit: Int) -> List<T> {
  require 0 <= unit < @unit_count()
  claim identical(result, @deleted_by_hand(unit))

  if @strata is some(strata) {
    strata.without(@records, unit)
  } else {
    @plain_units.without(@records, unit)
  }
}

// Turns `without(unit - 1)` into `without(unit)`.
fn Design.leave_out_next(self, unit: Int, edit rest: List<T>) {
  from self
  require 1 <= unit < @unit_count()
  claim if identical(old rest, @deleted_by_hand(unit - 1)) {
    identical(rest, @deleted_by_hand(unit))
  }

  if @strata is some(strata) {
    strata.leave_out_next(@records, unit, edit rest)
  } else {
    @plain_units.leave_out_next(@records, unit, edit rest)
  }
}

// Returns the statistic of the original records.
fn Design.estimate<T: Copy, E>(self, statistic: fn([T]) -> F64 fails E) -> F64 fails Problem | E {
  estimate = evaluate(statistic, @records)
  if not estimate.is_finite() { fail Problem.estimate_not_finite }
  estimate
}

// Every call of a statistic goes through here, so that claims can count them.
fn evaluate<T: Copy, E>(statistic: fn([T]) -> F64 fails E, sample: [T]) -> F64 fails E {
  statistic(sample)
}
