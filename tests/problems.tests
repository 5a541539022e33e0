import resample { Problem }
import ./helpers { mean, median }
import ./results { bca, outcome_of }
import ./scripted { jackknife_of_strata }

test "each problem prints its own sentence" {
  (problem, sentence) = each(
    (Problem.too_few_units(1), "resampling needs at least 2 units, and the sample has 1"),
    (Problem.unmatched_pairs(3, 2), "can't pair 3 records with 2"),
    (
      Problem.block_length_out_of_range,
      "a block has to hold at least one record, and at most half of them",
    ),
    (
      Problem.cluster_in_two_strata(4),
      "record 4 is in another stratum than the first record of its cluster",
    ),
    (
      Problem.stratum_too_small(3),
      "the stratum of record 3 needs at least 2 units, or 2 whole blocks",
    ),
    (Problem.too_few_replicates, "the bootstrap needs more replicates"),
    (Problem.estimate_not_finite, "the statistic is NaN or infinite on the original records"),
    (Problem.replicate_not_finite(7), "the statistic is NaN or infinite on replicate 7"),
    (Problem.confidence_out_of_range, "the confidence has to be between 0 and 1, such as 0.95"),
    (Problem.no_variation, "the statistic is the same on every replicate"),
    (Problem.one_sided, "every replicate is on the same side of the estimate"),
    (Problem.mismatched_jackknife, "the jackknife isn't of the bootstrap's statistic and design"),
    (
      Problem.flat_jackknife,
      "the statistic is the same whichever unit is left out, or differs only between strata",
    ),
    (Problem.too_skewed, "the statistic is too skewed for a BCa interval at this confidence"),
    (
      Problem.interval_not_finite,
      "the standard error or an end of the interval is too large for an F64",
    ),
  )

  expect "{problem}" == sentence
}

test "no two problems print alike" (a: Problem, b: Problem) { expect ("{a}" == "{b}") == (a == b) }

const flat_sentence =
  "the statistic is the same whichever unit is left out, or differs only between strata"

test "a mean that differs only between strata is refused as that" {
  design = resample.singly([1.0, 1.0, 1.0, 15.0, 15.0]).within_strata(record => record > 1.0)
  jackknife = design.jackknife(mean)
  expect jackknife.replicates == [8.0, 8.0, 8.0, 4.5, 4.5]
  expect jackknife.t_interval() fails problem and "{problem}" == flat_sentence
}

test "a median's flat jackknife gets the same sentence, with or without strata" {
  design = resample.singly([1.0, 2.0, 2.0, 3.0, 3.0, 4.0]).within_strata(record => record > 2.0)
  expect design.jackknife(median).t_interval() fails problem and "{problem}" == flat_sentence

  either = each(design, resample.singly([1.0, 2.0, 2.0, 2.0, 3.0]))
  expect bca(either, median, seed: 2027, replicates: 10_000, confidence: 0.95) fails problem
    and "{problem}" == flat_sentence
}

// With so few values, generated replicates are often equal.
type Level = Int where 0 <= it <= 1

test "what a t interval's refusal says is true of the replicates" (levels: [Level; 4]) {
  replicates = levels.map(level => F64(level))
  jackknife = jackknife_of_strata(0.5, replicates[..2], replicates[2..])

  :refused(problem) = outcome_of(() => jackknife.t_interval()) else return
  sentence = "{problem}"
  if sentence.contains("only between strata") {
    expect levels[0] == levels[1] and levels[2] == levels[3]
  } else if sentence.contains("the same") {
    expect levels.all(level => level == levels[0])
  }
}
