// Ways to get and read the package's results, which several test files share.
import random
import resample { Design, Interval, Jackknife, Problem }

// The defaults are small, so that a test can afford many seeds.
pub fn bca<T: Copy>(
  design: Design<T>,
  statistic: fn([T]) -> F64,
  seed: u64,
  replicates: Int = 500,
  confidence: F64 = 0.8,
) -> Interval {
  var rng = random.new(seed)
  bootstrap = design.bootstrap(statistic, edit rng, replicates)
  bootstrap.bca_interval(design.jackknife(statistic), confidence)
}

pub fn has_ends(interval: Interval, low: F64, high: F64, tolerance: F64) -> Bool {
  interval.low.is_near(low, tolerance) and interval.high.is_near(high, tolerance)
}

pub fn ends(interval: Interval, places: Int) -> Text {
  "{interval.low.to_fixed(places)} to {interval.high.to_fixed(places)}"
}

// These two give a NaN for none, so that comparing it with any number fails.
pub fn acceleration_of(jackknife: Jackknife) -> F64 { jackknife.acceleration else F64.nan() }
pub fn degrees_of(jackknife: Jackknife) -> F64 { jackknife.degrees_of_freedom else F64.nan() }

pub type Outcome = answered(Interval) | refused(Problem)

pub fn outcome_of(interval: fn() -> Interval fails Problem) -> Outcome {
  answer = interval() catch problem { return :refused(problem) }
  :answered(answer)
}

pub fn Outcome.is_refusal(self, problem: Problem) -> Bool { self == :refused(problem) }
