// This file is only here for its proofs, and the package's users can't import it. Its claims are
// about the harm that a user would fear, and mention only records, and none of the package's terms.
import random
import ./resample { Bootstrap, Design, Jackknife }

// Nobody is drawn more or less often than another patient of the same hospital. A patient is a
// position in `hospitals`.
pub fn draw_patients(hospitals: [Int], a: Int, b: Int, edit rng: random.Rng) -> List<Int> {
  require 0 <= a < hospitals.size, 0 <= b < hospitals.size, hospitals[a] == hospitals[b]
  claim if succeeds { result.count_of(a) == result.count_of(b) }

  patients = List.filled_by(hospitals.size, position => position)
  design = resample.by_cluster(patients, patient => hospitals[patient])
  sample = design.draw(edit rng)
  proof resample.drawn_equally_often(design, hospitals, sample, a, b)
  sample
}

// A drawn reading always comes with its own match.
pub fn draw_pairs(before: [Int], after: [Text], edit rng: random.Rng) -> List<(Int, Text)> {
  claim if succeeds {
    every pair in result {
      any at in 0..before.size { pair == (before[at], after[at]) }
    }
  }

  resample.in_pairs(before, after).draw(edit rng)
}

// Claims about a function that takes a closure are only proved if something calls it.
pub fn run_jackknife(design: Design<Int>, statistic: fn([Int]) -> F64) -> Jackknife {
  design.jackknife(statistic)
}

pub fn run_bootstrap(
  design: Design<Int>,
  statistic: fn([Int]) -> F64,
  edit rng: random.Rng,
  replicates: Int,
  if_not_finite: resample.IfNotFinite,
) -> Bootstrap {
  design.bootstrap(statistic, edit rng, replicates, if_not_finite)
}

pub data Refusal {}

// A statistic may have a failure of its own.
pub fn run_failing_jackknife(
  design: Design<Int>,
  statistic: fn([Int]) -> F64 fails Refusal,
) -> Jackknife {
  design.jackknife(statistic)
}

pub fn run_failing_bootstrap(
  design: Design<Int>,
  statistic: fn([Int]) -> F64 fails Refusal,
  edit rng: random.Rng,
  replicates: Int,
  if_not_finite: resample.IfNotFinite,
) -> Bootstrap {
  design.bootstrap(statistic, edit rng, replicates, if_not_finite)
}
