// The terms in which the package's claims are written. None of this is run.
//
// A term named `x_spec` says what the code's `x` has to give. However alike they look, neither may
// call the other, or one slip would change both the code and the claim that checks it.

part of resample

// Each record is a unit of its own.
pub spec fn Design.is_single(self) -> Bool {
  @strata is none and @plain_units is :single(_) and @unit_count() == @records.size
}

// The units are the groups of records whose keys are equal.
pub spec fn Design.groups_by<T: Copy, K: Exact + Equal>(self, keys: [K]) -> Bool {
  @strata is none and @plain_units.group_by(keys) and @unit_count() == @plain_units.count()
}

// The units are the blocks of this length that start at the first `count` positions.
pub spec fn Design.has_blocks(self, length: Int, count: Int) -> Bool {
  @strata is none and @plain_units.are_blocks(length, count) and @unit_count() == count
}

// The records that are left, in their order, once those in a unit have been deleted.
pub spec fn Design.deleted_by_hand(self, unit: Int) -> [T] {
  match @strata {
    none => @plain_units.deleted_by_hand(@records, unit)
    some(strata) => strata.deleted_by_hand(@records, unit)
  }
}

pub spec fn Design.is_resample(self, sample: [T]) -> Bool {
  match @strata {
    none => @plain_units.is_resample(@records, sample)
    some(strata) => strata.is_resample(sample, strata.list.size)
  }
}

// The sample is made of the units that a generator picks next.
pub spec fn Design.is_drawn_by(self, sample: [T], rng: random.Rng) -> Bool {
  match @strata {
    none => @plain_units.is_made_of(@records, sample, @plain_units.next_picks(@records.size, rng))
    some(strata) => strata.is_drawn_by(sample, rng, strata.list.size)
  }
}

// The generator once it has drawn one resample, and done nothing else.
pub spec fn Design.after_draw(self, rng: random.Rng) -> random.Rng {
  match @strata {
    none => @plain_units.after_picks(rng, @plain_units.pick_count_spec(@records.size))
    some(strata) => strata.after_strata(rng, strata.list.size)
  }
}

// The generator once it has drawn this many resamples, and done nothing else.
pub spec fn Design.after_draws(self, rng: random.Rng, count: Int) -> random.Rng {
  if count <= 0 { rng } else { @after_draw(@after_draws(rng, count - 1)) }
}

// The statistic of each of a generator's next `count` resamples, whether or not it's finite.
pub spec fn Design.drawn_values<T: Copy, E>(
  self,
  statistic: fn([T]) -> F64 fails E,
  rng: random.Rng,
  count: Int,
) -> [F64] {
  range_list(0, count).map(done => statistic(@next_resample(@after_draws(rng, done))))
}

fn Design.next_resample(self, rng: random.Rng) -> List<T> {
  var later = copy rng
  @draw(edit later)
}

// These are the units that a design of this kind has without strata.
spec fn DesignKind.gives<T: Copy>(self, record_count: Int, units: Units<T>) -> Bool {
  match self {
    :singly => units is :single(_)
    :by_cluster(cluster_of) => units is :clustered(clusters) and clusters.labels == cluster_of
    :in_blocks(rule) => rule.would_cut(record_count, units)
  }
}

// These are the blocks of a series of this size.
spec fn BlockRule.would_cut<T: Copy>(self, size: Int, units: Units<T>) -> Bool {
  match @kind {
    :circular => units.are_blocks(@length, size)
    :moving => units.are_blocks(@length, size - @length + 1)
    :disjoint => units.group_by(range_list(0, size).map(at => at / @length))
  }
}

// These are units of the records. There are at least two, and room for two whole blocks.
spec fn Units.fit(self, records: [T]) -> Bool {
  @count() >= 2 and match self {
    :single(count) => count == records.size
    :clustered(clusters) => clusters.divides(records)
    :overlapping(shape) =>
      1 <= shape.length and 2 * shape.length <= records.size and shape.count <= records.size
  }
}

spec fn Units.group_by<T: Copy, K: Exact + Equal>(self, keys: [K]) -> Bool {
  self is :clustered(clusters) and clusters.labels.size == keys.size and every a in 0..keys.size {
    every b in 0..keys.size {
      (clusters.labels[a] == clusters.labels[b]) == (keys[a] == keys[b])
    }
  }
}

spec fn Units.are_blocks(self, length: Int, count: Int) -> Bool {
  self is :overlapping(shape) and shape.length == length and shape.count == count
}

spec fn Units.deleted_by_hand(self, records: [T], unit: Int) -> [T] {
  match self {
    :single(_) => blocks.outside_block(records, 1, unit)
    :clustered(clusters) => without_label(records, clusters.labels, unit)
    :overlapping(shape) => blocks.outside_block(records, shape.length, unit)
  }
}

spec fn Units.is_resample(self, records: [T], sample: [T]) -> Bool {
  any picks: List<Int> { @is_made_of(records, sample, picks) }
}

// The sample is the picked units, one after another. Each is whole, apart from a last overlapping
// block that's cut short.
spec fn Units.is_made_of(self, records: [T], sample: [T], picks: [Int]) -> Bool {
  size = records.size
  (every pick in picks { 0 <= pick < @count() }) and match self {
    :single(_) => picks.size == size and identical(sample, picks.map(pick => records[pick]))
    :clustered(clusters) => picks.size == clusters.members.size
      and clusters.divides(records)
      and identical(sample, picks.flat_map(pick => clusters.members[pick]))
    :overlapping(shape) => sample.size == size
      and picks.size * shape.length >= size
      and every at, record in sample {
        identical(
          record,
          records[blocks.wrapped(picks[at / shape.length] + at % shape.length, size)],
        )
      }
  }
}

// How many units a resample takes. That's enough overlapping blocks to cover the series.
spec fn Units.pick_count_spec(self, record_count: Int) -> Int {
  match self {
    :single(_) => record_count
    :clustered(clusters) => clusters.members.size
    :overlapping(shape) => (record_count + shape.length - 1) / shape.length
  }
}

// The units that a generator picks for its next resample.
spec fn Units.next_picks(self, record_count: Int, rng: random.Rng) -> [Int] {
  range_list(0, @pick_count_spec(record_count)).map(done => @pick(@after_picks(rng, done)).0)
}

// The generator once it has picked this many units, and done nothing else.
spec fn Units.after_picks(self, rng: random.Rng, count: Int) -> random.Rng {
  if count <= 0 { rng } else { @pick(@after_picks(rng, count - 1)).1 }
}

// The unit that a generator picks next, and the generator afterward. A spec can't edit one.
fn Units.pick(self, rng: random.Rng) -> (Int, random.Rng) {
  var later = copy rng
  unit = later.below(max(@count(), 1))  // Units that fit are never fewer, but a spec mustn't panic.
  (unit, later)
}
