// Results whose estimate and replicates a test has chosen.
import random
import resample { Bootstrap, Jackknife }
import ./helpers { Script }

// It's of four single records.
pub fn bootstrap_of(estimate: F64, replicates: [F64]) -> Bootstrap {
  var rng = random.new(1), script = Script.new(estimate, replicates)
  resample.singly([1, 2, 3, 4]).bootstrap(_ => script.next(), edit rng, replicates.size)
}

pub fn jackknife_of(estimate: F64, replicates: [F64]) -> Jackknife {
  var script = Script.new(estimate, replicates)
  resample.singly(replicates).jackknife(_ => script.next())
}
