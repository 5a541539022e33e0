// Three small studies on made-up data. The first two also show how much too narrow an interval is
// if records that resemble each other are resampled singly.
import random
import resample { Design, Interval }

fn mean(values: [F64]) -> F64 { values.sum() / F64(values.size) }

fn format(interval: Interval) -> Text {
  "{interval.low.to_fixed(2)} to {interval.high.to_fixed(2)}"
}

fn report<T: Copy>(title: Str, design: Design<T>, statistic: fn([T]) -> F64) {
  var rng = random.new(2027)
  bootstrap = design.bootstrap(statistic, edit rng)
  jackknife = design.jackknife(statistic)

  Console.print("  {title}: {bootstrap.estimate.to_fixed(2)}")
  Console.print("    bootstrap error {bootstrap.standard_error.to_fixed(2)}")
  Console.print("    jackknife error {jackknife.standard_error.to_fixed(2)}")
  Console.print("    95% percentile  {format(bootstrap.percentile_interval())}")
  Console.print("    95% BCa         {format(bootstrap.bca_interval(jackknife))}")
}

data Patient { hospital: Text, days: F64 }

fn mean_stay(patients: [Patient]) -> F64 { mean(patients.map(patient => patient.days)) }

fn study_hospitals(edit rng: random.Rng) {
  var patients = List<Patient>()
  for number in 1..=24 {
    usual_days = 4.0 + 5.0 * rng.float()
    for _ in 0..rng.between(5, 15) {
      patients.push(Patient { hospital: "Hospital {number}", days: usual_days + rng.normal() })
    }
  }

  Console.print("The mean stay in days, of {patients.size} patients in 24 hospitals")
  report("by hospital", resample.by_cluster(patients, patient => patient.hospital), mean_stay)
  report("singly, which is too sure", resample.singly(patients), mean_stay)
}

fn study_latencies(edit rng: random.Rng) {
  var load = 0.0
  latencies = List.filled_by(2000, _ => {
    load = 0.9 * load + 0.2 * rng.normal()  // A busy server stays busy for a while.
    20.0 * load.exp()
  })

  Console.print("The mean latency in ms, of 2,000 requests in a row")
  report("in blocks of 50", resample.in_blocks(latencies, 50), mean)
  report("singly, which is too sure", resample.singly(latencies), mean)
}

fn mean_drop(pairs: [(F64, F64)]) -> F64 { mean(pairs.map(((before, after)) => before - after)) }

fn study_treatment(edit rng: random.Rng) {
  before = List.filled_by(30, _ => 150.0 + 15.0 * rng.normal())
  after = before.map(pressure => pressure - 5.0 + 4.0 * rng.normal())

  Console.print("The mean drop in blood pressure, of 30 people before and after a treatment")
  report("in pairs", resample.in_pairs(before, after), mean_drop)
}

fn main() {
  var rng = random.new(1)
  study_hospitals(edit rng)
  study_latencies(edit rng)
  study_treatment(edit rng)
}
