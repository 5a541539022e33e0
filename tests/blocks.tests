import random
import resample { BlockKind }
import ./helpers { fingerprint, mean, numbered, plug_in_variance, skewness, spatial_scores }

// Lists the positions in each block, straight from the definition of its kind.
fn all_blocks(size: Int, length: Int, kind: BlockKind) -> List<List<Int>> {
  runs = numbered(size).map(start => numbered(length).map(offset => start + offset))
  match kind {
    :circular => runs.map(run => run.map(position => position % size))
    :moving => runs.filter(run => run.all(position => position < size))
    :disjoint => runs.filter(run => run[0] % length == 0).map(run => run.filter(at => at < size))
  }
}

test "a resample is consecutive blocks, one after another" {
  size = each(2..18)
  length = each(1..=size / 2)
  kind = each(BlockKind.all)
  blocks = all_blocks(size, length, kind)
  design = resample.in_blocks(numbered(size), length, kind)

  var rng = random.new(size), by_hand = random.new(size)
  for _ in 0..20 {
    var expected = List<Int>()
    for _ in 0..size by length { expected.extend(blocks[by_hand.below(blocks.size)]) }
    if kind != :disjoint { expected.truncate(size) }
    expect design.draw(edit rng) == expected
  }
}

test "the replicates are what deleting each block by hand gives" {
  size = each(2..18)
  length = each(1..=size / 2)
  kind = each(BlockKind.all)
  series = numbered(size)
  expected = all_blocks(size, length, kind)
    .map(block => fingerprint(series.filter(position => not block.has(position))))

  design = resample.in_blocks(series, length, kind)
  expect design.jackknife(fingerprint).replicates == expected
  expect numbered(design.unit_count()).map(unit => fingerprint(design.without(unit))) == expected
}

test "blocks of one record give the same results as single records" {
  in_blocks = resample.in_blocks(spatial_scores, 1, each(BlockKind.all))
  singly = resample.singly(spatial_scores)
  expect summary(in_blocks.jackknife(plug_in_variance))
    == summary(singly.jackknife(plug_in_variance))

  var rng = random.new(1), same = random.new(1)
  expect in_blocks.draw(edit rng) == singly.draw(edit same)
}

fn summary(jackknife: resample.Jackknife) -> (F64, F64, F64?) {
  (jackknife.standard_error, jackknife.bias, jackknife.acceleration)
}

fn block_means(series: [F64], length: Int, kind: BlockKind) -> List<F64> {
  all_blocks(series.size, length, kind).map(block => mean(block.map(at => series[at])))
}

// For a mean, the block jackknife's variance is l / (n - l) times the variance of the block means.
test "the block jackknife of a mean gives the overlapping batch means estimate" {
  kind = each(BlockKind.circular, :moving)
  expected = (plug_in_variance(block_means(spatial_scores, 4, kind)) * 4.0 / 22.0).sqrt()

  jackknife = resample.in_blocks(spatial_scores, 4, kind).jackknife(mean)
  expect jackknife.standard_error.is_near(expected, 1e-12)
}

// The square of a mean is too large by the mean's variance, on average.
test "in circular blocks, the bias of a squared mean is the mean's variance" {
  length = each(1..=13)
  spread = plug_in_variance(block_means(spatial_scores, length, :circular))
  jackknife = resample.in_blocks(spatial_scores, length).jackknife(sample => mean(sample).powi(2))
  expect jackknife.bias.is_near(spread * F64(length) / F64(26 - length), 1e-9)
}

// Records near the ends are in fewer blocks, so the blocks' mean isn't the series' mean.
test "in moving blocks, the bias of a mean is how far it's above the mean of the blocks" {
  length = each(1..=13)
  expected = mean(spatial_scores) - mean(block_means(spatial_scores, length, :moving))
  jackknife = resample.in_blocks(spatial_scores, length, :moving).jackknife(mean)
  expect jackknife.bias.is_near(expected, 1e-11)
}

// For a mean, Efron's acceleration is a sixth of the skewness of the bootstrap's distribution. This
// lists every resample that there is, so it shares no formula with the jackknife.
test "the acceleration of a mean in blocks is a sixth of the skewness of all its resamples" {
  kind = each(BlockKind.circular, :moving)
  (size, length) = each((8, 2), (9, 3), (12, 4), (10, 5))
  series = spatial_scores[..size]
  blocks = all_blocks(size, length, kind).map(block => block.map(at => series[at]))

  var resamples = [List<F64>()].list()
  for _ in 0..size / length {
    resamples = resamples.flat_map(start => blocks.map(block => start + block))
  }

  expected = skewness(resamples.map(sample => mean(sample))) / 6.0
  jackknife = resample.in_blocks(series, length, kind).jackknife(mean)
  expect jackknife.acceleration is some(acceleration) and acceleration.is_near(expected, 1e-12)
}

// The skewness of a mean of k independent blocks is that of one block, over the root of k.
test "the acceleration counts a part of a block, if the length doesn't divide the series" {
  kind = each(BlockKind.circular, :moving)
  length = each(3, 4, 7, 12)
  expected = skewness(block_means(spatial_scores, length, kind)) / (26.0 / F64(length)).sqrt() / 6.0
  jackknife = resample.in_blocks(spatial_scores, length, kind).jackknife(mean)
  expect jackknife.acceleration is some(acceleration) and acceleration.is_near(expected, 1e-12)
}

test "a block has to hold at least one record, and at most half of them" {
  length = each(Int.min_value(), -1, 0, 3, 4, 5, 6, Int.max_value())
  kind = each(BlockKind.all)
  expect resample.in_blocks(numbered(5), length, kind) fails :block_length_out_of_range
}

test "a series is accepted exactly if it holds two whole blocks" {
  size = each(2..=21)
  length = each(1..=size)
  kind = each(BlockKind.all)
  whole_blocks = numbered(size).chunks(length).list().count(block => block.size == length)
  if whole_blocks < 2 {
    expect resample.in_blocks(numbered(size), length, kind) fails :block_length_out_of_range
    return
  }

  // Whichever block is left out, another block's worth of records remains.
  design = resample.in_blocks(numbered(size), length, kind)
  expect numbered(design.unit_count()).all(unit => design.without(unit).size >= length)
}

test "a block may hold half of the series, rounded down" {
  (size, longest) = each((100, 50), (101, 50), (3, 1), (2, 1))
  series = numbered(size)
  kind = each(BlockKind.all)
  expect resample.in_blocks(series, longest, kind).records == series
  expect resample.in_blocks(series, each(longest + 1, 99), kind) fails :block_length_out_of_range
}

test "a series needs two records" {
  kind = each(BlockKind.all)
  expect resample.in_blocks(numbered(0), 1, kind) fails :too_few_units(0)
  expect resample.in_blocks(numbered(1), 1, kind) fails :too_few_units(1)
}

test "the numbers 1 to 100 can't be resampled in blocks of 99" {
  series = List.filled_by(100, at => F64(at + 1))
  expect resample.in_blocks(series, 99) fails :block_length_out_of_range
}
