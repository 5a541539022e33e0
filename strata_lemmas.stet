// The lemmas behind the proofs about strata.

part of resample

proof fn positions_ascend(labels: [Int], label: Int) {
  claim is_ascending(positions_of(labels, label))
  claim every at in positions_of(labels, label) { 0 <= at < labels.size and labels[at] == label }

  filtered_range_ascends(labels, label, labels.size)
}

proof fn filtered_range_ascends(labels: [Int], label: Int, size: Int) {
  require 0 <= size <= labels.size
  claim is_ascending(range_list(0, size).filter(at => labels[at] == label))

  if size > 0 { filtered_range_ascends(labels, label, size - 1) }
}

proof fn kept_join<T: Copy>(
  stratum: Stratum<T>,
  records: [T],
  unit: Int,
  from: Int,
  middle: Int,
  to: Int,
) {
  require 0 <= from <= middle <= to <= records.size
  claim identical(
    stratum.kept(records, unit, from, to),
    stratum.kept(records, unit, from, middle) + stratum.kept(records, unit, middle, to),
  )

  range_list_join(from, middle, to)
}

proof fn kept_all<T: Copy>(stratum: Stratum<T>, records: [T], unit: Int, from: Int, to: Int) {
  require 0 <= from <= to <= records.size, every at in from..to { not stratum.is_in_unit(at, unit) }
  claim identical(stratum.kept(records, unit, from, to), records[from..to])

  filter_all(range_list(from, to), at => not stratum.is_in_unit(at, unit))
}

proof fn kept_none<T: Copy>(stratum: Stratum<T>, records: [T], unit: Int, position: Int) {
  require 0 <= position < records.size, stratum.is_in_unit(position, unit)
  claim stratum.kept(records, unit, position, position + 1).size == 0

  filter_none(range_list(position, position + 1), at => not stratum.is_in_unit(at, unit))
}

// Moving a block on by one of its stratum's records only changes the two at its ends.
proof fn block_moves_on<T: Copy>(stratum: Stratum<T>, records: [T], start: Int, length: Int) {
  require stratum.units.run_length() == length,
    1 <= length,
    1 <= start <= stratum.positions.size - length
  require every at in stratum.positions { 0 <= at < records.size }

  spec comes = stratum.positions[start - 1]
  spec goes = stratum.positions[start + length - 1]
  spec size = records.size
  spec between = stratum.kept(records, start, comes + 1, goes)
  claim identical(
    stratum.kept(records, start - 1, 0, size),
    records[..comes] + between + [records[goes]] + records[goes + 1..],
  )
  claim identical(
    stratum.kept(records, start, 0, size),
    records[..comes] + [records[comes]] + between + records[goes + 1..],
  )
  claim between.size == goes - comes - length

  prove comes < goes
  prove every at in 0..stratum.positions.size {
    stratum.units.is_in_unit(at, stratum.positions.size, start) == (start <= at < start + length)
      and stratum.units.is_in_unit(at, stratum.positions.size, start - 1)
        == (start - 1 <= at < start + length - 1)
  }

  filter_same(
    range_list(comes + 1, goes),
    at => not stratum.is_in_unit(at, start - 1),
    at => not stratum.is_in_unit(at, start),
  )
  prove identical(stratum.kept(records, start - 1, comes + 1, goes), between)

  kept_all(stratum, records, start - 1, 0, comes)
  kept_none(stratum, records, start - 1, comes)
  kept_all(stratum, records, start - 1, goes, size)
  kept_join(stratum, records, start - 1, 0, comes, comes + 1)
  kept_join(stratum, records, start - 1, 0, comes + 1, goes)
  kept_join(stratum, records, start - 1, 0, goes, size)

  kept_all(stratum, records, start, 0, comes + 1)
  kept_none(stratum, records, start, goes)
  kept_all(stratum, records, start, goes + 1, size)
  kept_join(stratum, records, start, 0, comes + 1, goes)
  kept_join(stratum, records, start, 0, goes, goes + 1)
  kept_join(stratum, records, start, 0, goes + 1, size)
  kept_in_block(stratum, records, start, length, start + length - 1)
}

// Up to a block's record, the design has lost as many as the block has before that one.
proof fn kept_in_block<T: Copy>(
  stratum: Stratum<T>,
  records: [T],
  start: Int,
  length: Int,
  at: Int,
) {
  require stratum.units.run_length() == length,
    1 <= start <= at < start + length <= stratum.positions.size
  require every position in stratum.positions { 0 <= position < records.size }

  spec from = stratum.positions[start - 1] + 1
  claim stratum.kept(records, start, from, stratum.positions[at]).size
    == stratum.positions[at] - from - (at - start)

  before = stratum.positions[at - 1]
  kept_all(stratum, records, start, before + 1, stratum.positions[at])
  if at > start {
    kept_in_block(stratum, records, start, length, at - 1)
    kept_none(stratum, records, start, before)
    kept_join(stratum, records, start, from, before, before + 1)
    kept_join(stratum, records, start, from, before + 1, stratum.positions[at])
  }
}

proof fn same_ends(a: Strata<Int>, b: Strata<Int>, count: Int) {
  require a.list.size == b.list.size, 0 <= count <= a.list.size
  require every number, stratum in a.list { stratum.units.count() == b.list[number].units.count() }
  claim every number in 0..count { a.ends[number] == b.ends[number] }

  if count > 0 { same_ends(a, b, count - 1) }
}

proof fn same_kept(a: Stratum<Int>, b: Stratum<Int>, records: [Int], unit: Int) {
  require a.positions == b.positions,
    a.units.division(a.records.size) == b.units.division(b.records.size)
  require unit < a.units.count()
  claim a.kept(records, unit, 0, records.size) == b.kept(records, unit, 0, records.size)

  size = a.positions.size
  prove every at in 0..size {
    a.units.is_in_unit(at, size, unit) == b.units.is_in_unit(at, size, unit)
  }

  filter_same(
    range_list(0, records.size),
    at => not a.is_in_unit(at, unit),
    at => not b.is_in_unit(at, unit),
  )
}
