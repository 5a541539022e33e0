// Results whose estimate and replicates a test has chosen.
import random
import resample { Bootstrap, Design, IfNotFinite, Jackknife }
import ./helpers { Script, numbered }

pub fn bootstrap_in(
  design: Design<Int>,
  estimate: F64,
  replicates: [F64],
  if_not_finite: IfNotFinite = :refuse,
) -> Bootstrap {
  var rng = random.new(1), script = Script.new(estimate, replicates)
  design.bootstrap(_ => script.next(), edit rng, replicates.size, if_not_finite)
}

// It uses only as many of the replicates as the design has units.
pub fn jackknife_in(design: Design<Int>, estimate: F64, replicates: [F64]) -> Jackknife {
  var script = Script.new(estimate, replicates)
  design.jackknife(_ => script.next())
}

// It's of four single records.
pub fn bootstrap_of(
  estimate: F64,
  replicates: [F64],
  if_not_finite: IfNotFinite = :refuse,
) -> Bootstrap {
  bootstrap_in(resample.singly(numbered(4)), estimate, replicates, if_not_finite)
}

// It's of one single record for each replicate.
pub fn jackknife_of(estimate: F64, replicates: [F64]) -> Jackknife {
  jackknife_in(resample.singly(numbered(replicates.size)), estimate, replicates)
}

// It's of single records in two strata, which get these replicates.
pub fn jackknife_of_strata(estimate: F64, first: [F64], second: [F64]) -> Jackknife {
  design = resample.singly(numbered(first.size + second.size)).within_strata(at => at < first.size)
  jackknife_in(design, estimate, first + second)
}
