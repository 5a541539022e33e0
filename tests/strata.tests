// The units, resamples and refusals of designs with strata.
import random
import resample { BlockKind, Design }
import ./examples { series_in_blocks }
import ./helpers { fingerprint, numbered }
import ./studies { Arm, Study, Ward, units_of }

test "a resample is a separate draw from each stratum in turn" (start: Study, seed: u64) {
  study = start.padded()
  design = study.design()
  expect design.records == study.records()

  var rng = random.new(seed), by_hand = random.new(seed)
  for _ in 0..3 {
    var expected = List<Int>()
    for alone in study.separate_designs() { expected.extend(alone.draw(edit by_hand)) }
    expect design.draw(edit rng) == expected
  }

  expect rng.float() == by_hand.float()
}

test "the replicates are what deleting each stratum's units by hand gives" (start: Study) {
  study = start.padded()
  units = study.separate_designs().flat_map(alone => units_of(alone))
  expected = units.map(unit => study.records().filter(record => not unit.has(record)))

  design = study.design()
  expect numbered(design.unit_count()).map(unit => design.without(unit)) == expected
  expect design.jackknife(fingerprint).replicates == expected.map(rest => fingerprint(rest))
}

test "a stratum is refused exactly if it would be refused alone" (study: Study) {
  _ = study.plain(study.records()) catch problem {
    expect study.design() fails same and same == problem
    return
  }

  for records in study.strata() {
    _ = study.plain(records) catch _ {
      expect study.design() fails :stratum_too_small(position) and position == records[0]
      return
    }
  }

  expect study.design().records == study.records()
}

test "seven single records in two strata" {
  design = resample.singly([10, 1, 14, 2, 6, 15, 21]).within_strata(record => record >= 10)
  expect design.unit_count() == 7
  expect design.without(1) == [10, 1, 2, 6, 15, 21]
  expect design.without(4) == [10, 14, 2, 6, 15, 21]

  var rng = random.new(2027)
  expect design.draw(edit rng) == [15, 10, 21, 15, 2, 6, 6]
  expect design.draw(edit rng) == [14, 10, 15, 14, 2, 1, 1]
}

test "pairs in two strata" {
  design =
    resample.in_pairs([3, 8, 5, 6, 4, 7], [4, 9, 9, 11, 4, 9]).within_strata(pair => pair.0 >= 6)
  var rng = random.new(1)
  expect design.draw(edit rng) == [(4, 4), (5, 9), (5, 9), (6, 11), (7, 9), (8, 9)]
}

test "circular blocks wrap around within their stratum" {
  design = series_in_blocks(2, :circular)
  var rng = random.new(2027)
  expect design.unit_count() == 12
  expect design.draw(edit rng) == [4, 5, 1, 2, 14, 1, 6, 104, 110, 104, 110, 104]
  expect design.without(6) == [2, 3, 101, 102, 103, 104, 110, 4, 5, 6]
}

test "moving blocks start where they fit in their stratum" {
  design = series_in_blocks(2, :moving)
  var rng = random.new(2027)
  expect design.unit_count() == 10
  expect design.draw(edit rng) == [4, 5, 1, 2, 6, 14, 5, 103, 104, 103, 104, 104]
  expect design.without(6) == [1, 2, 3, 103, 104, 110, 4, 5, 6, 14]
}

test "each stratum is cut into its own disjoint blocks" {
  design = series_in_blocks(2, :disjoint)
  var rng = random.new(2027)
  expect design.unit_count() == 7
  expect design.draw(edit rng) == [5, 6, 1, 2, 14, 5, 6, 103, 104, 110, 110]
  expect design.without(6) == [1, 2, 3, 101, 102, 103, 104, 4, 5, 6, 14]
}

test "each stratum has to hold two whole blocks, once the series does" {
  kind = each(BlockKind.all)
  expect series_in_blocks(3, kind) fails :stratum_too_small(3)
  expect series_in_blocks(7, kind) fails :block_length_out_of_range
}

// Each record has one character of each text as its key.
fn clustered(clusters: Str, strata: Str) -> Design<Int> {
  resample.by_cluster(numbered(clusters.size), at => clusters[at]).within_strata(at => strata[at])
}

test "a cluster in two strata is refused, before a stratum that's too small" {
  expect clustered("123421", "AABBBB") fails :cluster_in_two_strata(4)
  expect clustered("1223", "ABAA") fails :cluster_in_two_strata(2)
  expect clustered("12344", "ABCCD") fails :cluster_in_two_strata(4)
}

test "strata may cut across disjoint blocks, but not across clusters of the same records" {
  design = resample.in_blocks(numbered(8), 2, :disjoint).within_strata(record => record % 2)
  expect design.unit_count() == 4
  expect design.without(0) == [1, 3, 4, 5, 6, 7]
  expect design.without(3) == [0, 1, 2, 3, 4, 6]
  expect clustered("11223344", "ABABABAB") fails :cluster_in_two_strata(1)
}

test "the first stratum with fewer than two units is refused" {
  expect clustered("1233", "AABB") fails :stratum_too_small(2)
  expect resample.singly(numbered(5)).within_strata(at => "AABCA"[at]) fails :stratum_too_small(2)
}

test "one cluster in two strata is refused as it is without them" {
  expect clustered("11", "AB") fails :too_few_units(1)
}

test "new strata replace a design's old ones" (start: Study) {
  study = start.padded()
  design = study.design()
  expect units_of(design.within_strata(_ => 0)) == units_of(study.plain(study.records()))

  merged = study.plain(study.records()).within_strata(record => study.arm(record) == :b)
  expect units_of(merged.within_strata(record => study.arm(record))) == units_of(design)
}

test "blocks keep their kind when their strata are replaced" {
  (kind, units, first_draw, units_in_one) = each(
    (BlockKind.circular, 12, [2, 3, 0, 1, 4, 10, 11, 9, 10, 9, 10, 10], 12),
    (BlockKind.moving, 10, [2, 3, 0, 1, 3, 9, 10, 8, 9, 9, 10, 9], 11),
    (BlockKind.disjoint, 7, [2, 3, 0, 1, 4, 9, 10, 9, 10, 9, 10, 11], 6),
  )

  design = resample.in_blocks(numbered(12), 2, kind)
    .within_strata(record => record % 3)
    .within_strata(record => record < 5)
  var rng = random.new(2027)
  expect design.unit_count() == units
  expect design.draw(edit rng) == first_draw
  expect design.within_strata(_ => 0).unit_count() == units_in_one
}

data Request { run: Str, route: Str }

test "records and their strata's keys may borrow their text" {
  requests = "a/x b/y a/z b/w".words().map(word => Request { run: word[..1], route: word[2..] })
  design = resample.singly(requests).within_strata(request => request.run)

  var routes = List<Text>()
  _ = design.jackknife(sample => {
    routes.push(sample.map(request => request.route).join(""))
    1.0
  })

  expect routes == ["xyzw", "yzw", "xyw", "xzw", "xyz"]
  expect design.without(1).map(request => request.route) == ["x", "y", "w"]
}

test "a split cluster is reported at the first record that strays" (places: List<(Arm, Ward)>) {
  records = numbered(places.size)
  plain = resample.by_cluster(records, at => places[at].1) catch _ { return }
  strays = records.filter(at => places.first_where(place => place.1 == places[at].1) != places[at])
  if strays.first() is some(first) {
    expect plain.within_strata(at => places[at].0) fails :cluster_in_two_strata(at) and at == first
  } else {
    _ = plain.within_strata(at => places[at].0) catch :stratum_too_small(_) { return }
  }
}
