// The terms in which the package's claims are written. None of this is run.

part of resample

// Each record is a unit of its own.
pub spec fn Design.is_single(self) -> Bool { @units is :single and @unit_count() == @records.size }

// The units are the groups of records whose keys are equal.
pub spec fn Design.groups_by<T: Copy, K: Exact + Equal>(self, keys: [K]) -> Bool {
  @units is :clustered(clusters)
    and @unit_count() == clusters.members.size
    and clusters.labels.size == keys.size
    and every a in 0..keys.size {
      every b in 0..keys.size {
        (clusters.labels[a] == clusters.labels[b]) == (keys[a] == keys[b])
      }
    }
}

// The units are the blocks of this length that start at the first `count` positions.
pub spec fn Design.has_blocks(self, length: Int, count: Int) -> Bool {
  @units is :overlapping(shape)
    and shape.length == length
    and shape.count == count
    and @unit_count() == count
}

// The records that are left, in their order, once those in a unit have been deleted.
pub spec fn Design.deleted_by_hand(self, unit: Int) -> [T] {
  match @units {
    :single => blocks.outside_block(@records, 1, unit)
    :clustered(grouping) => clusters.without_label(@records, grouping.labels, unit)
    :overlapping(shape) => blocks.outside_block(@records, shape.length, unit)
  }
}

pub spec fn Design.is_resample(self, sample: [T]) -> Bool {
  any picks: List<Int> { @is_made_of(sample, picks) }
}

// The sample is the picked units, one after another. Each is whole, apart from a last overlapping
// block that's cut short.
pub spec fn Design.is_made_of(self, sample: [T], picks: [Int]) -> Bool {
  size = @records.size
  (every pick in picks { 0 <= pick < @unit_count() }) and match @units {
    :single => picks.size == size and identical(sample, picks.map(pick => @records[pick]))
    :clustered(grouping) => picks.size == grouping.members.size
      and grouping.divides(@records)
      and identical(sample, picks.flat_map(pick => grouping.members[pick]))
    :overlapping(shape) => sample.size == size
      and picks.size * shape.length >= size
      and every at, record in sample {
        identical(
          record,
          @records[blocks.wrapped(picks[at / shape.length] + at % shape.length, size)],
        )
      }
  }
}

// How many units a resample takes. That's enough overlapping blocks to cover the series.
pub spec fn Design.pick_count(self) -> Int {
  match @units {
    :single => @records.size
    :clustered(grouping) => grouping.members.size
    :overlapping(shape) => (@records.size + shape.length - 1) / shape.length
  }
}

// The units that a generator picks for its next resample.
pub spec fn Design.next_picks(self, rng: random.Rng) -> [Int] {
  range_list(0, @pick_count()).map(done => @pick(@after_picks(rng, done)).0)
}

// The generator once it has picked this many units, and done nothing else.
pub spec fn Design.after_picks(self, rng: random.Rng, count: Int) -> random.Rng {
  if count <= 0 { rng } else { @pick(@after_picks(rng, count - 1)).1 }
}

// The unit that a generator picks next, and the generator afterward. A spec can't edit one.
fn Design.pick(self, rng: random.Rng) -> (Int, random.Rng) {
  var later = copy rng
  unit = later.below(@unit_count())
  (unit, later)
}

// The generator once it has drawn this many resamples, and done nothing else.
pub spec fn Design.after_draws(self, rng: random.Rng, count: Int) -> random.Rng {
  if count <= 0 { rng } else { @after_picks(@after_draws(rng, count - 1), @pick_count()) }
}

// The statistic of each of a generator's next `count` resamples, whether or not it's finite.
pub spec fn Design.drawn_values<T: Copy, E>(
  self,
  statistic: fn([T]) -> F64 fails E,
  rng: random.Rng,
  count: Int,
) -> [F64] {
  range_list(0, count).map(done => statistic(@next_resample(@after_draws(rng, done))))
}

fn Design.next_resample(self, rng: random.Rng) -> List<T> {
  var later = copy rng
  @draw(edit later)
}
