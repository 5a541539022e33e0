// Bootstrap and jackknife resampling, which estimate how much a statistic would vary if its data
// were collected again.

pub module

import random
import ./moments

part design, bootstrap, jackknife

// Why the data can't give an answer.
pub type Problem =
  // The records make only this many units, and resampling needs two.
  | too_few_units(Int)
  // A standard error needs two replicates.
  | too_few_replicates
  // The statistic of the original records is NaN or infinite.
  | estimate_not_finite
  // The statistic is NaN or infinite on the replicate with this index, counting from 0.
  | replicate_not_finite(Int)

Problem is Shown {
  fn text(self) -> Text {
    match self {
      :too_few_units(count) => "resampling needs at least 2 units, and the sample has {count}"
      :too_few_replicates => "the bootstrap needs more replicates"
      :estimate_not_finite => "the statistic is NaN or infinite on the original records"
      :replicate_not_finite(index) => "the statistic is NaN or infinite on replicate {index}"
    }
  }
}
