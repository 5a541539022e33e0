// The lemmas behind the proofs about strata.

part of resample

proof fn positions_ascend(labels: [Int], label: Int) {
  claim is_ascending(positions_of(labels, label))
  claim every at in positions_of(labels, label) { 0 <= at < labels.size and labels[at] == label }
}

// Positions that were grouped by their keys are each with all the others of the same key.
proof fn groups_follow_keys<K: Exact + Equal>(clusters: Clusters<Int>, keys: [K]) {
  require keys.size > 0, clusters.divides(range_list(0, keys.size))
  require every a in 0..keys.size {
    every b in 0..keys.size {
      (clusters.labels[a] == clusters.labels[b]) == (keys[a] == keys[b])
    }
  }

  claim every number, positions in clusters.members {
    positions == positions_of(clusters.labels, number)
  }

  claim every at, label in clusters.labels { clusters.members[label] == with_same_key(keys, at) }

  claim (clusters.members.size == 1) == every key in keys { key == keys[0] } by {
    prove if clusters.members.size >= 2 {
      clusters.labels[clusters.members[0][0]] == 0 and clusters.labels[clusters.members[1][0]] == 1
    }
  }
}

proof fn kept_join<T: Copy>(
  stratum: Stratum<T>,
  records: [T],
  unit: Int,
  from: Int,
  middle: Int,
  to: Int,
) {
  require 0 <= from <= middle <= to <= records.size
  claim identical(
    stratum.kept(records, unit, from, to),
    stratum.kept(records, unit, from, middle) + stratum.kept(records, unit, middle, to),
  )

  range_list_join(from, middle, to)
}

proof fn kept_all<T: Copy>(stratum: Stratum<T>, records: [T], unit: Int, from: Int, to: Int) {
  require 0 <= from <= to <= records.size, every at in from..to { not stratum.is_in_unit(at, unit) }
  claim identical(stratum.kept(records, unit, from, to), records[from..to])
}

proof fn kept_none<T: Copy>(stratum: Stratum<T>, records: [T], unit: Int, position: Int) {
  require 0 <= position < records.size, stratum.is_in_unit(position, unit)
  claim stratum.kept(records, unit, position, position + 1).size == 0
}

// Moving a block on by one of its stratum's records only changes the two at its ends.
proof fn block_moves_on<T: Copy>(stratum: Stratum<T>, records: [T], start: Int, length: Int) {
  require stratum.units.run_length() == length,
    1 <= length,
    1 <= start <= stratum.positions.size - length
  require every at in stratum.positions { 0 <= at < records.size }

  spec comes = stratum.positions[start - 1]
  spec goes = stratum.positions[start + length - 1]
  spec size = records.size
  spec between = stratum.kept(records, start, comes + 1, goes)
  claim identical(
    stratum.kept(records, start - 1, 0, size),
    records[..comes] + between + [records[goes]] + records[goes + 1..],
  )
  claim identical(
    stratum.kept(records, start, 0, size),
    records[..comes] + [records[comes]] + between + records[goes + 1..],
  )
  claim between.size == goes - comes - length

  filter_same(
    range_list(comes + 1, goes),
    at => not stratum.is_in_unit(at, start - 1),
    at => not stratum.is_in_unit(at, start),
  )

  kept_all(stratum, records, start - 1, 0, comes)
  kept_none(stratum, records, start - 1, comes)
  kept_all(stratum, records, start - 1, goes, size)
  kept_join(stratum, records, start - 1, 0, comes, comes + 1)
  kept_join(stratum, records, start - 1, 0, comes + 1, goes)
  kept_join(stratum, records, start - 1, 0, goes, size)

  kept_all(stratum, records, start, 0, comes + 1)
  kept_none(stratum, records, start, goes)
  kept_all(stratum, records, start, goes + 1, size)
  kept_join(stratum, records, start, 0, comes + 1, goes)
  kept_join(stratum, records, start, 0, goes, goes + 1)
  kept_join(stratum, records, start, 0, goes + 1, size)
  kept_in_block(stratum, records, start, length, start + length - 1)
}

// Up to a block's record, the design has lost as many as the block has before that one.
proof fn kept_in_block<T: Copy>(
  stratum: Stratum<T>,
  records: [T],
  start: Int,
  length: Int,
  at: Int,
) {
  require stratum.units.run_length() == length,
    1 <= start <= at < start + length <= stratum.positions.size
  require every position in stratum.positions { 0 <= position < records.size }

  spec from = stratum.positions[start - 1] + 1
  claim stratum.kept(records, start, from, stratum.positions[at]).size
    == stratum.positions[at] - from - (at - start)

  before = stratum.positions[at - 1]
  kept_all(stratum, records, start, before + 1, stratum.positions[at])
  if at > start {
    kept_in_block(stratum, records, start, length, at - 1)
    kept_join(stratum, records, start, from, before, before + 1)
    kept_join(stratum, records, start, from, before + 1, stratum.positions[at])
  }
}

proof fn same_ends(a: Strata<Int>, b: Strata<Int>, count: Int) {
  require a.list.size == b.list.size, 0 <= count <= a.list.size
  require every number, stratum in a.list { stratum.units.count() == b.list[number].units.count() }
  claim every number in 0..count { a.ends[number] == b.ends[number] }

  if count > 0 { same_ends(a, b, count - 1) }
}

proof fn same_kept(a: Stratum<Int>, b: Stratum<Int>, records: [Int], unit: Int) {
  require a.positions == b.positions,
    a.units.division(a.records.size) == b.units.division(b.records.size)
  require unit < a.units.count()
  claim a.kept(records, unit, 0, records.size) == b.kept(records, unit, 0, records.size)

  filter_same(
    range_list(0, records.size),
    at => not a.is_in_unit(at, unit),
    at => not b.is_in_unit(at, unit),
  )
}

// A resample of single records has as many from each stratum as there are, as proved.stet claims.
// Each record here is its own position.
internal proof fn stratum_keeps_its_size(
  design: Design<Int>,
  keys: [Int],
  sample: [Int],
  member: Int,
) {
  require design.records == range_list(0, keys.size),
    design.has_strata(keys),
    design.is_resample(sample)
  require design.kind is :singly, design.divides_strata_like(design), 0 <= member < keys.size
  claim sample.count(drawn => keys.get(drawn) == keys[member])
    == keys.count(key => key == keys[member])

  if design.strata is some(strata) {
    label = strata.labels[member]
    prove every at in 0..keys.size { (keys[at] == keys[member]) == (strata.labels[at] == label) }
    prove every stratum in strata.list {
      stratum.records == stratum.positions and stratum.units is :single(_)
    }

    drawn_from_stratum(strata, sample, strata.list.size, label)
    count_same(
      sample,
      drawn => keys.get(drawn) == keys[member],
      drawn => strata.labels.get(drawn) == label,
    )
    as_many_positions(keys, strata.labels, keys[member], label, keys.size)
  } else {
    prove every key in keys { key == keys[member] }
    prove sample.size == keys.size and every drawn in sample { 0 <= drawn < keys.size }
  }
}

proof fn as_many_positions(keys: [Int], labels: [Int], key: Int, label: Int, size: Int) {
  require 0 <= size <= keys.size, keys.size == labels.size
  require every at in 0..keys.size { (keys[at] == key) == (labels[at] == label) }
  claim range_list(0, size).filter(at => labels[at] == label).size
    == keys[..size].count(other => other == key)

  if size > 0 { as_many_positions(keys, labels, key, label, size - 1) }
}

proof fn drawn_from_stratum(strata: Strata<Int>, sample: [Int], count: Int, label: Int) {
  decreases count
  require 0 <= count <= strata.list.size,
    0 <= label < strata.list.size,
    strata.is_resample(sample, count)
  require every stratum in strata.list {
    stratum.records == stratum.positions and stratum.units is :single(_)
  }

  spec expected = if label < count { strata.list[label].positions.size } else { 0 }
  claim sample.count(drawn => strata.labels.get(drawn) == label) == expected

  if count > 0 {
    last = strata.list[count - 1]
    positions_ascend(strata.labels, count - 1)
    prove every cut in 0..=sample.size {
      if strata.is_resample(sample[..cut], count - 1)
          and last.units.is_resample(last.records, sample[cut..]) {
        sample.count(drawn => strata.labels.get(drawn) == label) == expected
      }
    } by {
      drawn_from_stratum(strata, sample[..cut], count - 1, label)
      prove sample[cut..].size == last.positions.size
      prove every drawn in sample[cut..] { strata.labels.get(drawn) == count - 1 }
      prove sample[cut..].count(drawn => strata.labels.get(drawn) == label)
        == if label == count - 1 { last.positions.size } else { 0 }
      prove sample == sample[..cut] + sample[cut..]
      count_join(sample[..cut], sample[cut..], drawn => strata.labels.get(drawn) == label)
    }
  }
}

internal proof fn cluster_has_one_key(
  design: Design<Int>,
  names: [Int],
  keys: [Int],
  a: Int,
  b: Int,
) {
  require design.groups_by(names), keys.size == names.size, 0 <= a < keys.size, 0 <= b < keys.size
  claim if design.kind is :by_cluster(_) and names[a] == names[b] and keys[a] != keys[b] {
    design.splits_a_cluster(keys) and not every key in keys { key == keys[0] }
  }
}

// The same as `drawn_equally_often`, for a design that was made by giving strata to a plain one.
internal proof fn drawn_equally_often_in_strata(
  design: Design<Int>,
  plain: Design<Int>,
  keys: [Int],
  sample: [Int],
  a: Int,
  b: Int,
) {
  require plain.records == range_list(0, keys.size),
    plain.groups_by(keys),
    plain.kind is :by_cluster(_)
  require design.records == plain.records,
    design.divides_strata_like(plain),
    design.is_resample(sample)
  require 0 <= a < keys.size, 0 <= b < keys.size, keys[a] == keys[b], design.share_a_stratum(a, b)
  claim sample.count_of(a) == sample.count_of(b)

  if design.strata is some(strata) {
    prove every number, stratum in strata.list { stratum.units.keep_together(a, b) } by {
      positions_ascend(strata.labels, number)
      prove stratum.records == stratum.positions
      prove stratum.positions.has(a) == stratum.positions.has(b) by {
        filter_is(range_list(0, strata.labels.size), at => strata.labels[at] == number)
        prove range_list(0, strata.labels.size)[a] == a
          and range_list(0, strata.labels.size)[b] == b
      }

      if stratum.units is :clustered(clusters) {
        prove every cluster, group in clusters.members {
          group.count_of(a) == group.count_of(b)
        } by {
          once_if_labeled(stratum.records, clusters.labels, cluster, a)
          once_if_labeled(stratum.records, clusters.labels, cluster, b)
        }
      }
    }

    together_in_each_stratum(strata, sample, strata.list.size, a, b)
  } else {
    drawn_equally_often(design, keys, sample, a, b)
  }
}

spec fn Units.keep_together(self, a: T, b: T) -> Bool {
  self is :clustered(clusters)
    and every group in clusters.members { group.count_of(a) == group.count_of(b) }
}

proof fn together_in_each_stratum(strata: Strata<Int>, sample: [Int], count: Int, a: Int, b: Int) {
  decreases count
  require 0 <= count <= strata.list.size, strata.is_resample(sample, count)
  require every stratum in strata.list { stratum.units.keep_together(a, b) }
  claim sample.count_of(a) == sample.count_of(b)

  if count > 0 and strata.list[count - 1].units is :clustered(clusters) {
    last = strata.list[count - 1]
    prove every cut in 0..=sample.size {
      if strata.is_resample(sample[..cut], count - 1)
          and last.units.is_resample(last.records, sample[cut..]) {
        sample.count_of(a) == sample.count_of(b)
      }
    } by {
      together_in_each_stratum(strata, sample[..cut], count - 1, a, b)
      prove every picks: List<Int> {
        if last.units.is_made_of(last.records, sample[cut..], picks) {
          sample[cut..].count_of(a) == sample[cut..].count_of(b)
        }
      } by {
        together_in_each_pick(clusters, picks, a, b)
      }
    }
  }
}

proof fn together_in_each_pick(clusters: Clusters<Int>, picks: [Int], a: Int, b: Int) {
  require every group in clusters.members { group.count_of(a) == group.count_of(b) }
  require every pick in picks { 0 <= pick < clusters.members.size }

  spec sample = picks.flat_map(pick => clusters.members[pick])
  claim sample.count_of(a) == sample.count_of(b)

  if picks.size > 0 {
    together_in_each_pick(clusters, picks[..picks.size - 1], a, b)
  }
}
