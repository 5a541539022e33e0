// The terms in which the claims about strata are written. None of this is run. terms.stet explains
// the names that end in `_spec`.

part of resample

// The strata are the groups of records whose keys are equal.
pub spec fn Design.has_strata<T: Copy, K: Exact + Equal>(self, keys: [K]) -> Bool {
  keys.size == @records.size and every a in 0..keys.size {
    every b in 0..keys.size { @share_a_stratum(a, b) == (keys[a] == keys[b]) }
  }
}

pub spec fn Design.share_a_stratum(self, a: Int, b: Int) -> Bool {
  if @strata is some(strata) { strata.labels.get(a) == strata.labels.get(b) } else { true }
}

// The same records in the same units, with no strata.
pub spec fn Design.is_unstratified(self, other: Design<T>) -> Bool {
  @strata is none
    and identical(@records, other.records)
    and identical(@kind, other.kind)
    and identical(@plain_units, other.plain_units)
}

// Each stratum has the units that its records would have alone, in a design of the other's kind.
pub spec fn Design.divides_strata_like(self, other: Design<T>) -> Bool {
  if @strata is some(strata) {
    every stratum in strata.list { other.kind.would_divide(stratum.positions, stratum.units) }
  } else {
    identical(@plain_units, other.plain_units)
  }
}

// These are the units that the records at some positions would have if they were the only ones.
spec fn DesignKind.would_divide<T: Copy>(self, positions: [Int], units: Units<T>) -> Bool {
  match self {
    :singly => units is :single(_)
    :by_cluster(cluster_of) => units.group_by(positions.map(at => cluster_of[at]))
    :in_blocks(rule) => rule.would_cut(positions.size, units)
  }
}

// Some cluster has two records whose keys differ.
pub spec fn Design.splits_a_cluster<T: Copy, K: Exact + Equal>(self, keys: [K]) -> Bool {
  @kind is :by_cluster(cluster_of) and any a in 0..keys.size {
    any b in 0..keys.size { cluster_of[a] == cluster_of[b] and keys[a] != keys[b] }
  }
}

// The records that have the same key as the one at a position make two units, or two whole blocks.
pub spec fn Design.has_enough<T: Copy, K: Exact + Equal>(self, keys: [K], position: Int) -> Bool {
  @kind.accepts(with_same_key(keys, position))
}

spec fn with_same_key<K: Exact + Equal>(keys: [K], position: Int) -> [Int] {
  range_list(0, keys.size).filter(at => keys[at] == keys[position])
}

// The records at these positions are enough for a design of this kind.
spec fn DesignKind.accepts(self, positions: [Int]) -> Bool {
  match self {
    :singly => positions.size >= 2
    :by_cluster(cluster_of) => any at in positions { cluster_of[at] != cluster_of[positions[0]] }
    :in_blocks(rule) => positions.size >= 2 * rule.length
  }
}

// Each stratum holds all of its records, in their order, and no others.
spec fn Strata.divide(self, records: [T]) -> Bool {
  @labels.size == records.size and every stratum in @list {
    identical(stratum.records, stratum.positions.map(at => records[at]))
  }
}

spec fn positions_of(labels: [Int], label: Int) -> [Int] {
  range_list(0, labels.size).filter(at => labels[at] == label)
}

spec fn is_ascending(positions: [Int]) -> Bool {
  every a in 0..positions.size {
    every b in 0..positions.size {
      if a < b { positions[a] < positions[b] }
    }
  }
}

// The sample is a resample of each of the first `count` strata, one after another.
spec fn Strata.is_resample(self, sample: [T], count: Int) -> Bool {
  decreases count

  if not (1 <= count <= @list.size) { return sample.size == 0 }

  last = @list[count - 1]
  any cut in 0..=sample.size {
    @is_resample(sample[..cut], count - 1) and last.units.is_resample(last.records, sample[cut..])
  }
}

// The same, where each stratum's units are the generator's next picks for that stratum alone.
spec fn Strata.is_drawn_by(self, sample: [T], rng: random.Rng, count: Int) -> Bool {
  decreases count

  if not (1 <= count <= @list.size) { return sample.size == 0 }

  last = @list[count - 1]
  picks = last.units.next_picks(last.records.size, @after_strata(rng, count - 1))
  any cut in 0..=sample.size {
    @is_drawn_by(sample[..cut], rng, count - 1)
      and last.units.is_made_of(last.records, sample[cut..], picks)
  }
}

// The generator once it has drawn from the first `count` strata, and done nothing else.
spec fn Strata.after_strata(self, rng: random.Rng, count: Int) -> random.Rng {
  if not (1 <= count <= @list.size) { return rng }

  last = @list[count - 1]
  last.units.after_picks(
    @after_strata(rng, count - 1),
    last.units.pick_count_spec(last.records.size),
  )
}

spec fn Strata.first_unit_spec(self, number: Int) -> Int {
  if number == 0 { 0 } else { @ends[number - 1] }
}

// The stratum whose units' numbers take in this one.
spec fn Strata.owner(self, unit: Int) -> Int { @ends.find_where(end => unit < end) else 0 }

// Some stratum's replicates don't count as equal among themselves.
spec fn Strata.vary_within(self, replicates: [F64]) -> Bool {
  any number, end in @ends {
    0 <= @first_unit_spec(number) <= end <= replicates.size
      and vary(replicates[@first_unit_spec(number)..end])
  }
}

spec fn Strata.deleted_by_hand(self, records: [T], unit: Int) -> [T] {
  number = @owner(unit)
  @list[number].kept(records, unit - @first_unit_spec(number), 0, records.size)
}

// The design's records from one position up to another, less those in one of the stratum's units.
spec fn Stratum.kept(self, records: [T], unit: Int, from: Int, to: Int) -> [T] {
  range_list(from, to).filter(at => not @is_in_unit(at, unit)).map(at => records[at])
}

// The position is in the design's list, and the unit is numbered within the stratum.
spec fn Stratum.is_in_unit(self, position: Int, unit: Int) -> Bool {
  any at in 0..@positions.size {
    @positions[at] == position and @units.holds_spec(unit, at, @positions.size)
  }
}

spec fn Units.holds_spec(self, unit: Int, position: Int, record_count: Int) -> Bool {
  match self {
    :single(_) => position == unit
    :clustered(clusters) => clusters.labels.get(position) == unit
    :overlapping(shape) => blocks.is_in_block(position, record_count, shape.length, unit)
  }
}
