import random
import resample
import ./helpers { mean, numbered, plug_in_variance, spatial_scores }

test "the halves of a pair are drawn and left out together" (seed: u64) {
  ids = numbered(6)
  design = resample.in_pairs(ids, ids.map(id => "match of {id}"))
  var rng = random.new(seed)
  drawn = design.draw(edit rng)
  expect drawn.size == 6 and drawn.all(((id, other)) => other == "match of {id}")

  left_out = each(0..6)
  expect design.without(left_out)
    == ids.filter(id => id != left_out).map(id => (id, "match of {id}"))
}

fn mean_change(pairs: [(F64, F64)]) -> F64 {
  mean(pairs.map(((_, after)) => after)) - mean(pairs.map(((before, _)) => before))
}

test "what the halves of a pair have in common adds nothing to the standard error" {
  changes = List.filled_by(26, position => F64(position % 3))
  after = List.filled_by(26, position => spatial_scores[position] + changes[position])
  design = resample.in_pairs(spatial_scores, after)

  variance = plug_in_variance(changes)
  expect design.jackknife(mean_change).standard_error.is_near((variance / 25.0).sqrt(), 1e-12)

  var rng = random.new(1)
  bootstrap = design.bootstrap(mean_change, edit rng, replicates: 2000)
  expect bootstrap.standard_error.is_near((variance / 26.0).sqrt(), 0.01)
}

test "lists that can't be paired are refused" {
  expect resample.in_pairs([1, 2, 3], [1, 2]) fails :unmatched_pairs(3, 2)
  expect resample.in_pairs([1, 2], [1, 2, 3]) fails :unmatched_pairs(2, 3)
  expect resample.in_pairs([1], [1]) fails :too_few_units(1)
}
