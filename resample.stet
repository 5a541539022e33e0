// Bootstrap and jackknife resampling, which estimate how much a statistic would vary if its data
// were collected again.

pub module

import ./moments

part design, jackknife

// Why the data can't give an answer.
pub type Problem = too_few_units(Int) | estimate_not_finite | replicate_not_finite(Int)

Problem is Shown {
  fn text(self) -> Text {
    match self {
      :too_few_units(count) => "resampling needs at least 2 units, and the sample has {count}"
      :estimate_not_finite => "the statistic is NaN or infinite on the original records"
      :replicate_not_finite(index) => "the statistic is NaN or infinite on replicate {index}"
    }
  }
}
