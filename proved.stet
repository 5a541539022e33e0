// This file is only here for its proofs, and the package's users can't import it. Its claims are
// about the harm that a user would fear, and mention only records, and none of the package's terms.
import random
import ./resample { Bootstrap, Design, Interval, Jackknife }

// Nobody is drawn more or less often than another patient of the same hospital. A patient is a
// position in `hospitals`.
pub fn draw_patients(hospitals: [Int], a: Int, b: Int, edit rng: random.Rng) -> List<Int> {
  require 0 <= a < hospitals.size, 0 <= b < hospitals.size, hospitals[a] == hospitals[b]
  claim succeeds == any hospital in hospitals { hospital != hospitals[0] }
  claim if succeeds { result.count_of(a) == result.count_of(b) }

  patients = List.filled_by(hospitals.size, position => position)
  design = resample.by_cluster(patients, patient => hospitals[patient])
  sample = design.draw(edit rng)
  proof resample.drawn_equally_often(design, hospitals, sample, a, b)
  sample
}

// An arm never gains or loses a patient, and so never goes missing. A patient is a position in
// `arms`.
pub fn draw_arms(arms: [Int], patient: Int, edit rng: random.Rng) -> List<Int> {
  require 0 <= patient < arms.size
  claim if succeeds {
    result.count(drawn => arms.get(drawn) == arms[patient])
      == arms.count(arm => arm == arms[patient])
  }

  patients = List.filled_by(arms.size, position => position)
  design = resample.singly(patients).within_strata(position => arms[position])
  sample = design.draw(edit rng)
  proof resample.stratum_keeps_its_size(design, arms, sample, patient)
  sample
}

// A hospital is in one arm, and arms don't keep it from being drawn whole.
pub fn draw_hospitals_in_arms(
  hospitals: [Int],
  arms: [Int],
  a: Int,
  b: Int,
  edit rng: random.Rng,
) -> List<Int> {
  require arms.size == hospitals.size,
    0 <= a < hospitals.size,
    0 <= b < hospitals.size,
    hospitals[a] == hospitals[b]
  claim if succeeds {
    arms[a] == arms[b] and result.count_of(a) == result.count_of(b)
  }

  patients = List.filled_by(hospitals.size, position => position)
  plain = resample.by_cluster(patients, patient => hospitals[patient])
  spec before = plain
  design = plain.within_strata(patient => arms[patient])
  sample = design.draw(edit rng)
  spec keys = before.records.map(patient => arms[patient])
  prove keys == arms
  proof resample.cluster_has_one_key(before, hospitals, keys, a, b)
  prove arms[a] == arms[b]
  proof resample.drawn_equally_often_in_strata(design, before, hospitals, sample, a, b)
  sample
}

// A drawn reading always comes with its own match.
pub fn draw_pairs(before: [Int], after: [Text], edit rng: random.Rng) -> List<(Int, Text)> {
  claim if before.size == after.size >= 2 { succeeds and result.size == before.size }
  claim if succeeds {
    every pair in result {
      any at in 0..before.size { pair == (before[at], after[at]) }
    }
  }

  resample.in_pairs(before, after).draw(edit rng)
}

// Whichever design of the records a jackknife came from, BCa only uses it if it left out the very
// units that the bootstrap drew.
pub fn mix_designs(
  drawn: Design<Int>,
  deleted: Design<Int>,
  statistic: fn([Int]) -> F64,
  edit rng: random.Rng,
  confidence: F64,
) -> Interval {
  require drawn.records == deleted.records
  claim if succeeds {
    deleted.unit_count() == drawn.unit_count()
      and every unit in 0..drawn.unit_count() { deleted.without(unit) == drawn.without(unit) }
  }

  proof resample.layout_decides_units(drawn, deleted)
  drawn.bootstrap(statistic, edit rng).bca_interval(deleted.jackknife(statistic), confidence)
}

// Nor does BCa use a jackknife that put two records together which the bootstrap kept in different
// strata, or the other way around.
pub fn mix_strata(
  design: Design<Int>,
  drawn_key: fn(Int) -> Int,
  deleted_key: fn(Int) -> Int,
  statistic: fn([Int]) -> F64,
  edit rng: random.Rng,
) -> Interval {
  claim if succeeds {
    every a in design.records {
      every b in design.records {
        (drawn_key(a) == drawn_key(b)) == (deleted_key(a) == deleted_key(b))
      }
    }
  }

  bootstrap = design.within_strata(drawn_key).bootstrap(statistic, edit rng)
  bootstrap.bca_interval(design.within_strata(deleted_key).jackknife(statistic))
}

pub type Scheme =
  | singly
  | in_pairs(List<Int>)
  | by_cluster(Int)
  | in_blocks(Int, resample.BlockKind)

pub type Method = percentile | bias_corrected | bca

// No interval rests on rounding alone: it takes two replicates that don't count as equal, and BCa
// takes two of the jackknife's as well.
pub fn interval_by(
  method: Method,
  bootstrap: Bootstrap,
  jackknife: Jackknife,
  confidence: F64,
) -> Interval {
  claim if succeeds { really_differ(bootstrap.replicates) }
  claim if succeeds and method == :bca { really_differ(jackknife.replicates) }

  // Nor does one come from replicates that are all really above the estimate, or all really below.
  spec estimate = bootstrap.estimate
  claim if succeeds {
    (any value in bootstrap.replicates { value <= estimate or are_alike(value, estimate) })
      and (any value in bootstrap.replicates { value >= estimate or are_alike(value, estimate) })
  }

  match method {
    :percentile => bootstrap.percentile_interval(confidence)
    :bias_corrected => bootstrap.bias_corrected_interval(confidence)
    :bca => bootstrap.bca_interval(jackknife, confidence)
  }
}

// Nor does a t interval. And neither of its ends is ever a NaN or an infinity.
pub fn t_interval_of(
  design: Design<Int>,
  statistic: fn([Int]) -> F64,
  confidence: F64,
) -> Interval {
  claim if succeeds { result.low.is_finite() and result.high.is_finite() }
  claim if succeeds {
    any a in 0..design.unit_count() {
      any b in 0..design.unit_count() {
        really_differ([statistic(design.without(a)), statistic(design.without(b))])
      }
    }
  }

  design.jackknife(statistic).t_interval(confidence)
}

spec fn really_differ(values: [F64]) -> Bool {
  any a in values {
    any b in values { not are_alike(a, b) }
  }
}

spec fn are_alike(a: F64, b: F64) -> Bool { (a - b).abs() * 1e12 <= max(a.abs(), b.abs()) }

pub data Study {
  records: List<Int>,
  scheme: Scheme,
  // Records whose bits in this mask are equal share a stratum.
  strata_mask: Int?,
  replicates: Int,
  if_not_finite: resample.IfNotFinite,
  method: Method,
  confidence: F64,
}

// Whoever repeats a study with an equal generator gets the same interval to the last bit, or is
// refused for the same reason.
pub fn repeat(
  study: Study,
  statistic: fn([Int]) -> F64,
  edit first: random.Rng,
  edit second: random.Rng,
) -> (Outcome, Outcome) {
  claim if identical(old first, old second) { identical(result.0, result.1) }

  (outcome_of(study, statistic, edit first), outcome_of(study, statistic, edit second))
}

pub type Outcome = answered(Interval) | refused(resample.Problem)

fn outcome_of(study: Study, statistic: fn([Int]) -> F64, edit rng: random.Rng) -> Outcome {
  records = study.records
  interval = {
    match study.scheme {
      :singly => interval_of(study, resample.singly(records), record => record, statistic, edit rng)
      :in_pairs(matches) => {
        design = resample.in_pairs(records, matches)
        interval_of(
          study,
          design,
          pair => pair.0,
          pairs => statistic(pairs.map(((a, b)) => a ^ b)),
          edit rng,
        )
      }
      :by_cluster(mask) => {
        design = resample.by_cluster(records, record => record & mask)
        interval_of(study, design, record => record, statistic, edit rng)
      }
      :in_blocks(length, kind) => {
        design = resample.in_blocks(records, length, kind)
        interval_of(study, design, record => record, statistic, edit rng)
      }
    }
  } catch problem {
    return :refused(problem)
  }

  :answered(interval)
}

fn interval_of<T: Copy>(
  study: Study,
  plain: Design<T>,
  bits: fn(T) -> Int,
  statistic: fn([T]) -> F64,
  edit rng: random.Rng,
) -> Interval {
  design = match study.strata_mask {
    none => plain
    some(mask) => plain.within_strata(record => bits(record) & mask)
  }

  bootstrap = design.bootstrap(statistic, edit rng, study.replicates, study.if_not_finite)
  match study.method {
    :percentile => bootstrap.percentile_interval(study.confidence)
    :bias_corrected => bootstrap.bias_corrected_interval(study.confidence)
    :bca => bootstrap.bca_interval(design.jackknife(statistic), study.confidence)
  }
}

// Claims about a function that takes a closure are only proved if something calls it.
pub fn run_jackknife(design: Design<Int>, statistic: fn([Int]) -> F64) -> Jackknife {
  design.jackknife(statistic)
}

pub fn run_bootstrap(
  design: Design<Int>,
  statistic: fn([Int]) -> F64,
  edit rng: random.Rng,
  replicates: Int,
  if_not_finite: resample.IfNotFinite,
) -> Bootstrap {
  design.bootstrap(statistic, edit rng, replicates, if_not_finite)
}

pub data Refusal {}

// A statistic may have a failure of its own.
pub fn run_failing_jackknife(
  design: Design<Int>,
  statistic: fn([Int]) -> F64 fails Refusal,
) -> Jackknife {
  design.jackknife(statistic)
}

pub fn run_failing_bootstrap(
  design: Design<Int>,
  statistic: fn([Int]) -> F64 fails Refusal,
  edit rng: random.Rng,
  replicates: Int,
  if_not_finite: resample.IfNotFinite,
) -> Bootstrap {
  design.bootstrap(statistic, edit rng, replicates, if_not_finite)
}
