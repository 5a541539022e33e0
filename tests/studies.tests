// Small studies with strata, and a slow model of them. The model makes a separate design for each
// stratum, and never calls `within_strata`.
import resample { BlockKind, Design }
import ./helpers { numbered }

// With so few strata and clusters, generated ones are uneven and interleaved.
pub type Arm = a | b | c
pub type Ward = Int where 0 <= it <= 3
pub type Length = Int where 1 <= it <= 3
pub type Scheme = singly | clusters | blocks(Length, BlockKind)

// A record is its own position in `places`.
pub data Study { scheme: Scheme, places: List<(Arm, Ward)> }

// Adds enough records for each stratum to be accepted in any scheme.
pub fn Study.padded(self) -> Study {
  Study { ..self, places: @places + numbered(18).map(at => (Arm.all[at % 3], Ward(at % 2))) }
}

pub fn Study.records(self) -> List<Int> { numbered(@places.size) }
pub fn Study.arm(self, record: Int) -> Arm { @places[record].0 }

// The design of some of the records, without strata.
pub fn Study.plain(self, records: [Int]) -> Design<Int> {
  match @scheme {
    :singly => resample.singly(records)
    :clusters => resample.by_cluster(records, record => @places[record])
    :blocks(length, kind) => resample.in_blocks(records, length, kind)
  }
}

pub fn Study.design(self) -> Design<Int> {
  @plain(@records()).within_strata(record => @arm(record))
}

// The records of each stratum.
pub fn Study.strata(self) -> List<List<Int>> {
  var arms = List<Arm>()
  for (arm, _) in @places { arms.push_unique(arm) }
  arms.map(arm => @records().filter(record => @arm(record) == arm))
}

pub fn Study.separate_designs(self) -> List<Design<Int>> {
  @strata().map(records => @plain(records))
}

// The records in each unit, which are the ones that leaving it out deletes.
pub fn units_of(design: Design<Int>) -> List<List<Int>> {
  numbered(design.unit_count()).map(unit => {
    rest = Set.of(design.without(unit))
    design.records.filter(record => not rest.has(record))
  })
}
