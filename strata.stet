// Groups of records whose sizes the study fixed in advance, and which are each resampled alone.

part of resample

// Strata are numbered from 0, in the order in which their keys first appear.
type Strata<T: Copy> {
  // The number of each record's stratum. Every result of the design shares this list.
  labels: Frozen<List<Int>>,
  list: List<Stratum<T>>,
  // Units are numbered stratum by stratum. Each stratum's numbers stop just short of its end.
  ends: List<Int>,
}

// `positions` says where the stratum's records are in the design's list.
type Stratum<T: Copy> { positions: List<Int>, records: List<T>, units: Units<T> }

// For a study that fixed its groups' sizes in advance, such as a trial's arms. Records with equal
// keys make one stratum, and needn't be next to each other. Each stratum is divided into this
// design's kind of units, and is resampled, as if its records were the only ones. These strata
// replace any that the design had, so use a tuple as the key to combine two.
pub fn Design.within_strata<T: Copy, K: Key + Copy>(take self, key: fn(T) -> K) -> Design<T>
    fails Problem {
  groups = Clusters.of(List.filled_by(@records.size, position => position), @records.map(key))
  if groups.members.size == 1 { return Design { ..self, strata: none } }
  if @units is :clustered(clusters, none) { check_nesting(clusters.labels, groups.labels) }

  var list = List<Stratum<T>>(), ends = List<Int>(), end = 0
  for positions in groups.members {
    Design { records, units, .. } = @alone(positions) catch _ {
      fail :stratum_too_small(positions[0])
    }

    end += units.count()
    ends.push(end)
    list.push(Stratum { positions, records, units })
  }

  Design { ..self, strata: Strata { labels: groups.labels, list, ends } }
}

// A cluster in two strata couldn't be drawn whole without changing what one of them gets.
fn check_nesting(cluster_of: [Int], stratum_of: [Int]) fails Problem {
  require cluster_of.size == stratum_of.size

  var first_strata = Map<Int, Int>()
  for position, cluster in cluster_of {
    stratum = stratum_of[position]
    if first_strata.get_or_insert(cluster, stratum) != stratum {
      fail :cluster_in_two_strata(position)
    }
  }
}

// Returns the design that the records at these positions would have if they were the only ones. It
// can only fail because they're too few.
fn Design.alone(self, positions: [Int]) -> Design<T> fails Problem {
  records = positions.map(position => @records[position])
  match @units {
    :single(_) => singly(records)
    :clustered(clusters, none) => by_keys(records, positions.map(at => clusters.labels[at]), none)
    :clustered(_, some(length)) => in_blocks(records, length, :disjoint)
    :overlapping(shape) if shape.count == @records.size =>
      in_blocks(records, shape.length, :circular)
    :overlapping(shape) => in_blocks(records, shape.length, :moving)
  }
}

// The number of a stratum's first unit.
fn Strata.start(self, number: Int) -> Int {
  if number == 0 { 0 } else { @ends[number - 1] }
}

// Returns the number of a unit's stratum, and the number that the unit has within it.
fn Strata.locate(self, unit: Int) -> (Int, Int) {
  number = @ends.find_where(end => unit < end) else panic("every unit is in a stratum")
  (number, unit - @start(number))
}

fn Strata.draw(self, edit rng: random.Rng) -> List<T> {
  var sample = List<T>()
  sample.reserve(@labels.size)
  for stratum in @list { sample.append(stratum.units.draw(stratum.records, edit rng)) }
  sample
}

// The records of all the strata keep their original order, since a statistic may depend on it.
fn Strata.without(self, records: [T], unit: Int) -> List<T> {
  (number, own_unit) = @locate(unit)
  stratum = @list[number]

  var rest = List<T>(), next = 0
  rest.reserve(records.size)
  for at, position in stratum.positions {
    if not stratum.units.holds(own_unit, at, stratum.records.size) { continue }
    rest.extend(records[next..position])
    next = position + 1
  }

  rest.extend(records[next..])
  rest
}

// Turns `without(unit - 1)` into `without(unit)`. When a block moves on within its stratum, one
// record comes back and one goes, and only those between them have to move.
fn Strata.leave_out_next(self, records: [T], unit: Int, edit rest: List<T>) {
  from self, records

  (number, start) = @locate(unit)
  stratum = @list[number]
  if stratum.units.run_length() is some(length) and 1 <= start <= stratum.positions.size - length {
    (comes, goes) = (stratum.positions[start - 1], stratum.positions[start + length - 1])
    rest[comes..goes - length + 1].rotate_right(1)
    rest[comes] = records[comes]
  } else {
    rest = @without(records, unit)
  }
}
