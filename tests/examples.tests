// Small worked examples that several test files share.
import resample { BlockKind, Design }
import ./helpers { difference, mean }

pub data Patient { hospital: Int, outcome: F64 }

// The even hospitals are in arm 0, and the odd ones in arm 1.
pub fn Patient.arm(self) -> Int { @hospital % 2 }

// Arm 1's mean outcome less arm 0's. It's a NaN if either has no patients.
pub fn arm_difference(patients: [Patient]) -> F64 {
  mean(patients.filter(patient => patient.arm() == 1).map(patient => patient.outcome))
    - mean(patients.filter(patient => patient.arm() == 0).map(patient => patient.outcome))
}

// A trial of 47 patients, whose ten hospitals are clusters. It has no strata.
pub fn hospital_trial() -> Design<Patient> {
  patients =
    List.filled_by(47, i => Patient { hospital: i % 10, outcome: F64((i % 10).pow(2) + i % 3) })
  resample.by_cluster(patients, patient => patient.hospital)
}

// A series of twelve records in two strata. The five above 100 interrupt the seven others.
pub fn series_in_blocks(length: Int, kind: BlockKind) -> Design<Int> {
  resample.in_blocks([1, 2, 3, 101, 102, 103, 104, 110, 4, 5, 6, 14], length, kind)
    .within_strata(record => record > 100)
}

// The mean of that series' second stratum less that of its first.
pub fn series_difference(records: [Int]) -> F64 {
  difference(records.map(record => F64(record)), 100.0)
}
