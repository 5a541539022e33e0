// Bootstrap and jackknife resampling, which estimate how much a statistic would vary if its data
// were collected again.
//
// Start with a Design, from `singly`, `in_pairs`, `by_cluster` or `in_blocks`, and add
// `within_strata` if the study fixed its groups' sizes. The design's `bootstrap` and `jackknife`
// take the statistic, which is any function from a sample to a number.
//
//     design = resample.by_cluster(patients, patient => patient.hospital)
//     var rng = random.new(2027)
//     bootstrap = design.bootstrap(mean_stay, edit rng)
//     interval = bootstrap.bca_interval(design.jackknife(mean_stay), 0.95)
//
// If the units are few, use `design.jackknife(mean_stay).t_interval(0.95)` instead. With small
// strata, that needs a statistic that gives each stratum a fixed weight.
//
// Coverage is approximate, and the jackknife is unreliable for a median or any other statistic that
// isn't smooth.

pub module

import math
import random
import ./blocks
import ./clusters { Clusters, one_more_label, with_label, without_label }
import ./moments
import ./normal
import ./quantiles { Ascending }
import ./student
import ./ties

part design, units, strata, bootstrap, jackknife, jackknife_formulas, intervals, matching
part terms, strata_terms, interval_terms, lemmas, strata_lemmas

// Why the data can't give an answer. Two values of a statistic count as equal, or tie, if they
// differ by at most 1e-12 times the larger of their absolute values.
pub type Problem =
  // The records make only this many units, and resampling needs two.
  | too_few_units(Int)
  // The two lists of matched records have these different sizes.
  | unmatched_pairs(Int, Int)
  // A block has to hold at least one record, and at most half of them.
  | block_length_out_of_range
  // The record at this position, counting from 0, is the first whose stratum differs from that of
  // its cluster's first record.
  | cluster_in_two_strata(Int)
  // The stratum whose first record is at this position, counting from 0, has fewer than two units
  // or doesn't hold two whole blocks.
  | stratum_too_small(Int)
  // A standard error needs two replicates, and an interval needs enough to reach both of its ends.
  | too_few_replicates
  // The statistic of the original records is NaN or infinite.
  | estimate_not_finite
  // The statistic is NaN or infinite on the replicate with this index, counting from 0.
  | replicate_not_finite(Int)
  // The confidence isn't strictly between 0 and 1.
  | confidence_out_of_range
  // All the replicates count as equal, so they say nothing about how wide an interval should be.
  | no_variation
  // All the replicates are on one side of the estimate, and none ties with it, so a percentile
  // interval would leave the estimate out, and a bias correction would be infinite.
  | one_sided
  // The jackknife that was given for a BCa interval is of another statistic or design.
  | mismatched_jackknife
  // The jackknife's replicates all count as equal, as a median's can, so BCa has no acceleration.
  // With strata, it's enough that each stratum's do, and then there's no t interval either.
  | flat_jackknife
  // The statistic is so skewed that BCa's formula has no answer at this confidence.
  | too_skewed
  // The jackknife's standard error, or an end of its t interval, is too large for an F64.
  | interval_not_finite

Problem is Shown {
  fn text(self) -> Text {
    match self {
      :too_few_units(count) => "resampling needs at least 2 units, and the sample has {count}"
      :unmatched_pairs(first, second) => "can't pair {first} records with {second}"
      :block_length_out_of_range =>
        "a block has to hold at least one record, and at most half of them"
      :cluster_in_two_strata(position) =>
        "record {position} is in another stratum than the first record of its cluster"
      :stratum_too_small(position) =>
        "the stratum of record {position} needs at least 2 units, or 2 whole blocks"
      :too_few_replicates => "the bootstrap needs more replicates"
      :estimate_not_finite => "the statistic is NaN or infinite on the original records"
      :replicate_not_finite(index) => "the statistic is NaN or infinite on replicate {index}"
      :confidence_out_of_range => "the confidence has to be between 0 and 1, such as 0.95"
      :no_variation => "the statistic is the same on every replicate"
      :one_sided => "every replicate is on the same side of the estimate"
      :mismatched_jackknife => "the jackknife isn't of the bootstrap's statistic and design"
      :flat_jackknife =>
        "the statistic is the same whichever unit is left out, or differs only between strata"
      :too_skewed => "the statistic is too skewed for a BCa interval at this confidence"
      :interval_not_finite => "the standard error or an end of the interval is too large for an F64"
    }
  }
}
