// Groups of records whose sizes the study fixed in advance, and which are each resampled alone.

part of resample

// Strata are numbered from 0, in the order in which their keys first appear.
type Strata<T: Copy> {
  // The number of each record's stratum. Every result of the design shares this list.
  labels: Frozen<List<Int>>,
  list: List<Stratum<T>>,
  // Units are numbered stratum by stratum. Each stratum's numbers stop just short of its end.
  ends: List<Int>,
}
  claim @list.size >= 2 and @ends.size == @list.size
  claim every label in @labels { 0 <= label < @list.size }
  claim every number, stratum in @list { stratum.positions == positions_of(@labels, number) }
  claim every number, end in @ends {
    end >= 2
      and end == (if number == 0 { 0 } else { @ends[number - 1] }) + @list[number].units.count()
  }

// `positions` says where the stratum's records are in the design's list.
type Stratum<T: Copy> { positions: List<Int>, records: List<T>, units: Units<T> }
  claim @units.fit(@records) and @positions.size == @records.size and is_ascending(@positions)

// The positions of some records, in the groups that are to become strata. `labels` has the number
// of each position's group.
type Partition { labels: Frozen<List<Int>>, groups: List<List<Int>> }
  claim every label in @labels { 0 <= label < @groups.size }
  claim every number, positions in @groups {
    positions == positions_of(@labels, number) and positions.size > 0
  }

// For a study that fixed its groups' sizes in advance, such as a trial's arms. Records with equal
// keys make one stratum, and needn't be next to each other. Each stratum is divided into this
// design's kind of units, and is resampled, as if its records were the only ones. These strata
// replace any that the design had, so use a tuple as the key to combine two.
pub fn Design.within_strata<T: Copy, K: Key + Copy>(take self, key: fn(T) -> K) -> Design<T>
    fails Problem {
  spec keys = (old @records).map(key)
  claim if succeeds {
    identical(result.records, old @records) and result.has_strata(keys)
  }

  claim if succeeds { result.divides_strata_like(old self) }
  claim if every each_key in keys { each_key == keys[0] } {
    succeeds and result.is_unstratified(old self)
  } else {
    succeeds
      == (not (old self).splits_a_cluster(keys)
        and every at in 0..keys.size { (old self).has_enough(keys, at) })
  }

  partition = Partition.of(@records.map(key))
  if partition.groups.size == 1 { return Design { ..self, strata: none } }
  if @kind is :by_cluster(cluster_of) { check_nesting(cluster_of, partition.labels) }
  Design { ..self, strata: @build_strata(partition) }
}

// Groups the positions whose keys are equal.
fn Partition.of<K: Key + Copy>(keys: [K]) -> Partition {
  require keys.size > 0
  claim result.labels.size == keys.size
  claim every a in 0..keys.size {
    every b in 0..keys.size {
      (result.labels[a] == result.labels[b]) == (keys[a] == keys[b])
    }
  }

  claim every at, label in result.labels { result.groups[label] == with_same_key(keys, at) }
  claim (result.groups.size == 1) == every key in keys { key == keys[0] }

  clusters = Clusters.of(List.filled_by(keys.size, position => position), keys)
  proof groups_follow_keys(clusters, keys)
  Partition { labels: clusters.labels, groups: clusters.members }
}

// A cluster in two strata couldn't be drawn whole without changing what one of them gets.
fn check_nesting(cluster_of: [Int], stratum_of: [Int]) fails Problem {
  require cluster_of.size == stratum_of.size
  claim fails == any a in 0..cluster_of.size {
    any b in 0..cluster_of.size {
      cluster_of[a] == cluster_of[b] and stratum_of[a] != stratum_of[b]
    }
  }

  var first_strata = Map<Int, Int>()
  for position, cluster in cluster_of {
    invariant every at in 0..position { first_strata.get(cluster_of[at]) == stratum_of[at] }
    invariant every seen, _ in first_strata {
      any at in 0..position { cluster_of[at] == seen }
    }

    stratum = stratum_of[position]
    if first_strata.get_or_insert(cluster, stratum) != stratum {
      fail :cluster_in_two_strata(position)
    }
  }
}

// Makes a stratum of each group of positions, and refuses the first that's too small. It takes
// the partition, since copying its groups would scatter the strata in memory and slow every draw.
fn Design.build_strata(self, take partition: Partition) -> Strata<T> fails Problem {
  require partition.groups.size >= 2, partition.labels.size == @records.size
  claim succeeds == every label in partition.labels { @kind.accepts(partition.groups[label]) }
  claim if succeeds {
    identical(result.labels, partition.labels) and result.divide(@records)
  }

  claim if succeeds {
    every stratum in result.list { @kind.would_divide(stratum.positions, stratum.units) }
  }

  var list = List<Stratum<T>>()
  for number, positions in partition.groups {
    invariant list.size == number

    proof positions_ascend(partition.labels, number)
    Design { records, plain_units, .. } = @alone(positions) catch _ {
      fail :stratum_too_small(positions[0])
    }

    list.push(Stratum { positions, records, units: plain_units })
  }

  ends = unit_ends(list)
  Strata { labels: partition.labels, list, ends }
}

// Returns the design that the records at these positions would have if they were the only ones. It
// can only fail because they're too few.
fn Design.alone(self, positions: [Int]) -> Design<T> fails Problem {
  require positions.all(position => 0 <= position < @records.size)
  claim succeeds == @kind.accepts(positions)
  claim if succeeds { identical(result.records, positions.map(at => @records[at])) }
  claim if succeeds { @kind.would_divide(positions, result.plain_units) }

  records = positions.map(position => @records[position])
  match @kind {
    :singly => singly(records)
    :by_cluster(cluster_of) => by_keys(records, positions.map(at => cluster_of[at]))
    :in_blocks(rule) => in_blocks(records, rule.length, rule.kind)
  }
}

// Returns the running total of the strata's units, which is where each one's numbers end.
fn unit_ends<T: Copy>(list: [Stratum<T>]) -> List<Int> {
  claim result.size == list.size
  claim every number, end in result {
    end >= 2
      and end == (if number == 0 { 0 } else { result[number - 1] }) + list[number].units.count()
  }

  var ends = List<Int>(), end = 0
  for stratum in list {
    end += stratum.units.count()
    ends.push(end)
  }

  ends
}

// The number of a stratum's first unit.
fn Strata.first_unit(self, number: Int) -> Int {
  if number == 0 { 0 } else { @ends[number - 1] }
}

// Returns the number of a unit's stratum, and the number that the unit has within it.
fn Strata.locate(self, unit: Int) -> (Int, Int) {
  require 0 <= unit < @first_unit(@list.size)
  claim never panics
  claim result.0 == @owner(unit) and result.1 == unit - @first_unit_spec(result.0)
  claim 0 <= result.0 < @list.size and unit < @ends[result.0]

  number = @ends.find_where(end => unit < end) else panic("every unit is in a stratum")
  (number, unit - @first_unit(number))
}

fn Strata.draw(self, edit rng: random.Rng) -> List<T> {
  claim @is_resample(result, @list.size) and @is_drawn_by(result, old rng, @list.size)
  claim identical(rng, @after_strata(old rng, @list.size))

  var sample = List<T>()
  sample.reserve(@labels.size)
  for done, stratum in @list {
    invariant @is_resample(sample, done) and @is_drawn_by(sample, old rng, done)
    invariant identical(rng, @after_strata(old rng, done))

    spec before = sample
    part = stratum.units.draw(stratum.records, edit rng)
    spec drawn = part
    sample.append(part)
    prove identical(sample[..before.size], before) and identical(sample[before.size..], drawn)
  }

  sample
}

// The records of all the strata keep their original order, since a statistic may depend on it.
fn Strata.without(self, records: [T], unit: Int) -> List<T> {
  require records.size == @labels.size, 0 <= unit < @first_unit(@list.size)
  claim never panics
  claim identical(result, @deleted_by_hand(records, unit))

  (number, own_unit) = @locate(unit)
  stratum = @list[number]

  var rest = List<T>(), next = 0
  rest.reserve(records.size)
  for at, position in stratum.positions {
    invariant 0 <= rest.size <= next <= records.size
      and identical(rest, stratum.kept(records, own_unit, 0, next))
    invariant every other, place in stratum.positions {
      if other >= at {
        next <= place
      } else {
        place < next or not stratum.units.holds_spec(own_unit, other, stratum.positions.size)
      }
    }

    if not stratum.units.holds(own_unit, at, stratum.records.size) { continue }
    proof kept_all(stratum, records, own_unit, next, position)
    proof kept_join(stratum, records, own_unit, 0, next, position)
    proof kept_join(stratum, records, own_unit, 0, position, position + 1)
    rest.extend(records[next..position])
    next = position + 1
  }

  proof kept_all(stratum, records, own_unit, next, records.size)
  proof kept_join(stratum, records, own_unit, 0, next, records.size)
  rest.extend(records[next..])
  rest
}

// Turns `without(unit - 1)` into `without(unit)`. When a block moves on within its stratum, one
// record comes back and one goes, and only those between them have to move.
fn Strata.leave_out_next(self, records: [T], unit: Int, edit rest: List<T>) {
  from self, records
  require records.size == @labels.size
  claim if identical(old rest, @deleted_by_hand(records, unit - 1)) {
    identical(rest, @deleted_by_hand(records, unit))
  }

  (number, start) = @locate(unit)
  stratum = @list[number]
  if stratum.units.run_length() is some(length) and 1 <= start <= stratum.positions.size - length {
    prove @owner(unit - 1) == number
    proof block_moves_on(stratum, records, start, length)
    (comes, goes) = (stratum.positions[start - 1], stratum.positions[start + length - 1])
    rest[comes..goes - length + 1].rotate_right(1)
    rest[comes] = records[comes]
  } else {
    rest = @without(records, unit)
  }
}
