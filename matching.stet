// How BCa tells whether a jackknife matches a bootstrap. Each result keeps its design's Layout, and
// two layouts are equal if they have the same strata and units.

part of resample

type Layout =
  | whole(Division)
  // The number of each record's stratum, and each stratum's units.
  | stratified(Frozen<List<Int>>, List<Division>)

// Which records are in each unit. It doesn't say how the units were made, so single records are the
// same as blocks or clusters of one.
data Division { record_count: Int, unit_count: Int, grouping: Grouping }

type Grouping =
  // Each unit is this many consecutive records, from the position that's its number.
  | runs(Int)
  // The number of each record's unit.
  | labeled(Frozen<List<Int>>)

fn Design.layout(self) -> Layout {
  strata = @strata else return :whole(@plain_units.division(@records.size))
  :stratified(
    strata.labels,
    strata.list.map(stratum => stratum.units.division(stratum.records.size)),
  )
}

fn Units.division(self, record_count: Int) -> Division {
  grouping: Grouping = match self {
    :single(_) => :runs(1)
    :clustered(clusters) if clusters.members.size == record_count => :runs(1)
    :clustered(clusters) => :labeled(clusters.labels)
    :overlapping(shape) => :runs(shape.length)
  }

  Division { record_count, unit_count: @count(), grouping }
}
