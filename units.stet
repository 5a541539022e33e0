// How some records are divided into the units that are drawn or left out. Each method that takes
// records has to be given the ones that were divided.

part of resample

type Units<T: Copy> =
  // Each of this many records is a unit.
  | single(Int)
  // The user's clusters, or disjoint blocks, which are drawn and left out in the same way.
  | clustered(Clusters<T>)
  // Circular or moving blocks.
  | overlapping(Blocks)

// A block of `length` records starts at each of the first `count` positions.
type Blocks { length: Int, count: Int }

fn Units.count(self) -> Int {
  match self {
    :single(count) => count
    :clustered(clusters) => clusters.members.size
    :overlapping(shape) => shape.count
  }
}

// How many records a unit has, if each starts one record after the one before.
fn Units.run_length(self) -> Int? {
  match self {
    :single(_) => 1
    :clustered(_) => none
    :overlapping(shape) => shape.length
  }
}

// Says whether a unit holds the record at a position.
fn Units.holds(self, unit: Int, position: Int, record_count: Int) -> Bool {
  match self {
    :single(_) => position == unit
    :clustered(clusters) => clusters.labels[position] == unit
    :overlapping(shape) =>
      unit <= position < unit + shape.length or position + record_count < unit + shape.length
  }
}

fn Units.draw(self, records: [T], edit rng: random.Rng) -> List<T> {
  claim if @fit(records) { @is_resample(records, result) }
  claim if @fit(records) {
    @is_made_of(records, result, @next_picks(records.size, old rng))
  }

  claim if @fit(records) {
    identical(rng, @after_picks(old rng, @pick_count_spec(records.size)))
  }

  count = @count()
  picks = List.filled_by(@pick_count(records.size), done => {
    invariant identical(rng, @after_picks(old rng, done))

    rng.below(count)
  })

  prove if @fit(records) { identical(picks, @next_picks(records.size, old rng)) }
  @gather(records, picks)
}

fn Units.gather(self, records: [T], picks: [Int]) -> List<T> {
  proved require picks.size == @pick_count(records.size)
  proved require every pick in picks { 0 <= pick < @count() }
  claim if @fit(records) { @is_made_of(records, result, picks) }

  match self {
    :single(_) => picks.map(pick => records[pick])
    :clustered(clusters) => clusters.gather(picks)
    :overlapping(shape) => blocks.gather(records, shape.length, picks)
  }
}

fn Units.without(self, records: [T], unit: Int) -> List<T> {
  claim identical(result, @deleted_by_hand(records, unit))

  match self {
    :single(_) => blocks.without(records, 1, unit)
    :clustered(clusters) => clusters.without(records, unit)
    :overlapping(shape) => blocks.without(records, shape.length, unit)
  }
}

// Turns `without(unit - 1)` into `without(unit)`. Building each anew would take several times as
// long as a cheap statistic does.
fn Units.leave_out_next(self, records: [T], unit: Int, edit rest: List<T>) {
  from self, records
  claim if identical(old rest, @deleted_by_hand(records, unit - 1)) {
    identical(rest, @deleted_by_hand(records, unit))
  }

  match self {
    :single(_) => blocks.slide(records, 1, unit, edit rest)
    :clustered(_) => rest = @without(records, unit)
    :overlapping(shape) => blocks.slide(records, shape.length, unit, edit rest)
  }
}

// How many units a resample takes.
fn Units.pick_count(self, record_count: Int) -> Int {
  if self is :overlapping(shape) { record_count.ceil_div(shape.length) } else { @count() }
}

// How many units would cover the records once. That's fewer than there are, if they overlap. The
// jackknife's formulas call it k.
fn Units.effective_count(self, record_count: Int) -> F64 {
  if self is :overlapping(shape) { F64(record_count) / F64(shape.length) } else { F64(@count()) }
}
