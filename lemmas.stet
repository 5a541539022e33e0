// The lemmas behind the package's longer proofs.

part of resample

// Two records of one cluster are drawn equally often, as proved.stet claims. Each record here is
// its own position, so that it can be told from the others.
internal proof fn drawn_equally_often(
  design: Design<Int>,
  keys: [Int],
  sample: [Int],
  a: Int,
  b: Int,
) {
  require design.records == range_list(0, keys.size),
    design.groups_by(keys),
    design.is_resample(sample)
  require 0 <= a < keys.size, 0 <= b < keys.size, keys[a] == keys[b]
  claim sample.count_of(a) == sample.count_of(b)

  if design.plain_units is :clustered(clusters) {
    prove every picks: List<Int> {
      if design.plain_units.is_made_of(design.records, sample, picks) {
        sample.count_of(a) == sample.count_of(b)
      }
    } by {
      drawn_once_per_pick(clusters, design.records, picks, a)
      drawn_once_per_pick(clusters, design.records, picks, b)
    }
  }
}

proof fn drawn_once_per_pick(clusters: Clusters<Int>, records: [Int], picks: [Int], record: Int) {
  require records == range_list(0, records.size),
    clusters.divides(records),
    0 <= record < records.size
  require every pick in picks { 0 <= pick < clusters.members.size }
  claim picks.flat_map(pick => clusters.members[pick]).count_of(record)
    == picks.count_of(clusters.labels[record])

  if picks.last() is some(last) {
    drawn_once_per_pick(clusters, records, picks[..picks.size - 1], record)
    once_if_labeled(records, clusters.labels, last, record)
  }
}

proof fn once_if_labeled(records: [Int], labels: [Int], label: Int, record: Int) {
  require is_ascending(records), labels.size <= records.size
  claim with_label(records, labels, label).count_of(record)
    == if any at in 0..labels.size { records[at] == record and labels[at] == label } {
      1
    } else {
      0
    }

  if labels.last() is some(last) {
    once_if_labeled(records, labels[..labels.size - 1], label, record)
    one_more_label(records, labels[..labels.size - 1], last, label)
  }
}

// Two designs of the same records leave out the same ones, if their layouts are equal.
internal proof fn layout_decides_units(a: Design<Int>, b: Design<Int>) {
  require a.records == b.records
  claim if a.layout() == b.layout() {
    a.unit_count() == b.unit_count()
      and every unit in 0..a.unit_count() { a.deleted_by_hand(unit) == b.deleted_by_hand(unit) }
  }

  if a.layout() == b.layout() and a.strata is some(first) and b.strata is some(second) {
    same_ends(first, second, first.list.size)
    prove first.ends == second.ends
    prove every unit in 0..a.unit_count() {
      first.deleted_by_hand(a.records, unit) == second.deleted_by_hand(a.records, unit)
    } by {
      number = first.owner(unit)
      prove 0 <= number < first.list.size and number == second.owner(unit)
      same_kept(
        first.list[number],
        second.list[number],
        a.records,
        unit - first.first_unit_spec(number),
      )
    }
  }
}

// Restates what `Ascending.at` claims of sorted values and a rank, for replicates and a level.
proof fn is_quantile_at(bootstrap: Bootstrap, ascending: [F64], level: F64, rank: F64, value: F64) {
  require is_permutation(ascending, bootstrap.replicates), bootstrap.reaches(level)
  require rank == bootstrap.rank_of(level) or rank == bootstrap.rank_of(level).round()
  require F64(ascending.count(x => x < value)) < rank
  require rank < F64(ascending.count(x => x <= value) + 1)

  claim bootstrap.is_quantile(value, level)

  rounding_never_crosses(bootstrap.rank_of(level), ascending.count(x => x < value))
  rounding_never_crosses(bootstrap.rank_of(level), ascending.count(x => x <= value) + 1)
}

// Rounding a rank never takes it past a whole number.
proof fn rounding_never_crosses(rank: F64, whole: Int) {
  require 1.0 <= rank <= F64(1 << 49), 0 <= whole <= 1 << 49

  claim if rank <= F64(whole) { rank.round() <= F64(whole) }
  claim if rank >= F64(whole) { rank.round() >= F64(whole) }

  if rank <= F64(whole) {
    nearest = rank.round().to_int_clamped()
    prove rank.round() <= F64(whole) + 0.75
    prove F64(nearest) == rank.round()
    prove nearest <= whole
  }
}

// Replicates that aren't one-sided have some share on each side of the estimate.
proof fn share_is_inside(bootstrap: Bootstrap) {
  spec size = bootstrap.replicates.size
  spec below = bootstrap.replicates.count(value => is_clearly_below(value, bootstrap.estimate))
  spec tied = bootstrap.replicates.count(value => count_as_equal(value, bootstrap.estimate))

  claim if not bootstrap.is_one_sided() { 0.0 < (F64(below) + F64(tied) / 2.0) / F64(size) < 1.0 }

  if not bootstrap.is_one_sided() {
    // A replicate that's exactly the estimate is a tie, so it counts as half below.
    prove every value in bootstrap.replicates {
      if value == bootstrap.estimate { count_as_equal(value, bootstrap.estimate) }
    }

    half_a_count_shows(below, tied, size)
  }
}

// No list is so long that rounding loses half a replicate.
proof fn half_a_count_shows(below: Int, tied: Int, size: Int) {
  require 0 <= below < size <= 1 << 48, 0 <= tied, 1 <= below + tied <= size
  claim 0.0 < (F64(below) + F64(tied) / 2.0) / F64(size) < 1.0
}

// Moving any ties to the other side of the estimate, or onto it, leaves the bias correction alone.
internal proof fn ties_take_no_side(a: Bootstrap, b: Bootstrap) {
  require identical(a.estimate, b.estimate), a.replicates.size == b.replicates.size
  require every at, replicate in a.replicates {
    identical(replicate, b.replicates[at])
      or (count_as_equal(replicate, a.estimate) and count_as_equal(b.replicates[at], a.estimate))
  }

  claim if a.median_bias() returns z0 { b.median_bias() returns same and identical(z0, same) }
}

// However many ties there are, they add no bias: if the other replicates are evenly split, then
// half count as below the estimate, up to rounding.
internal proof fn ties_make_no_bias(bootstrap: Bootstrap) {
  spec others = bootstrap.replicates.filter(value => not count_as_equal(value, bootstrap.estimate))

  require others.count(value => value < bootstrap.estimate)
    == others.count(value => value > bootstrap.estimate)

  claim (bootstrap.share_below() - 0.5).abs() <= 1e-14

  each_counts_once(bootstrap.replicates, bootstrap.estimate)
}

proof fn each_counts_once(values: [F64], estimate: F64) {
  spec others = values.filter(value => not count_as_equal(value, estimate))

  require estimate.is_finite(), every value in values { value.is_finite() }

  claim others.count(value => value < estimate)
    == values.count(value => is_clearly_below(value, estimate))
  claim others.count(value => value < estimate)
      + others.count(value => value > estimate)
      + values.count(value => count_as_equal(value, estimate))
    == values.size

  if values.last() is some(last) {
    prove if last == estimate { count_as_equal(last, estimate) }
    each_counts_once(values[..values.size - 1], estimate)
  }
}
