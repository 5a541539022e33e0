// Which jackknives go with a bootstrap, to make a BCa interval.
import resample { BlockKind, Design }
import ./helpers { numbered }
import ./scripted { bootstrap_in, jackknife_in }
import ./studies { units_of }

// Every design of three to five numbered records, with up to three clusters, and up to eight
// records in every length and kind of block.
fn small_designs() -> List<Design<Int>> {
  var designs = List<Design<Int>>()
  for size in 3..=8 {
    records = numbered(size)
    designs.push(resample.singly(records))
    designs.push(resample.by_cluster(records, record => -record))
    for length in 1..=size / 2 {
      for kind in BlockKind.all { designs.push(resample.in_blocks(records, length, kind)) }
    }

    if size > 5 { continue }

    // A record's key is one digit of this number in base 3. The last record's is always 0.
    for keys in 1..(3).pow(size - 1) {
      designs.push(resample.by_cluster(records, record => keys / (3).pow(record) % 3))
    }
  }

  designs
}

// Every result here has the estimate 50 and these replicates, so that only units can differ.
const counting: List<F64> = List.filled_by(99, index => F64(index + 1))

fn is_accepted(bootstrap: resample.Bootstrap, jackknife: resample.Jackknife) -> Bool {
  _ = bootstrap.bca_interval(jackknife, 0.5) catch :mismatched_jackknife { return false }
  true
}

test "BCa accepts a jackknife exactly when its units are the bootstrap's, however they were made" {
  designs = small_designs()
  units = designs.map(design => units_of(design))
  jackknives = designs.map(design => jackknife_in(design, 50.0, counting))

  for drawn, design in designs {
    bootstrap = bootstrap_in(design, 50.0, counting)
    for deleted, jackknife in jackknives {
      expect is_accepted(bootstrap, jackknife) == (units[drawn] == units[deleted])
    }
  }
}

// Eight records in each scheme, and in each of the ways below to put them in strata. A stratum is
// named by its first record, so that only who shares one matters.
fn stratified_designs() -> List<(Design<Int>, List<Int?>)> {
  records = numbered(8)
  var plain = [resample.singly(records)].list()
  for keys in ["76543210", "00112233", "01010101", "01012323", "01234455", "00123456"] {
    plain.push(resample.by_cluster(records, record => keys[record]))
  }

  for kind in BlockKind.all {
    for length in 1..=2 { plain.push(resample.in_blocks(records, length, kind)) }
  }

  var designs = plain.map(design => (design, List<Int?>.filled(8, 0)))
  for keys in ["AAAAAAAA", "AAAABBBB", "BBBBAAAA", "AAABBBBB", "ABABABAB", "AABBAABB", "AABBCCCC"] {
    for design in plain {
      stratified = design.within_strata(record => keys[record]) catch _ { continue }
      designs.push((stratified, records.map(record => keys.find(keys[record]))))
    }
  }

  designs
}

test "BCa accepts a jackknife exactly when its strata and its units are the bootstrap's" {
  designs = stratified_designs()
  divisions = designs.map(((design, strata)) => (units_of(design), copy strata))
  jackknives = designs.map(((design, _)) => jackknife_in(design, 50.0, counting))

  for drawn, (design, _) in designs {
    bootstrap = bootstrap_in(design, 50.0, counting)
    for deleted, jackknife in jackknives {
      expect is_accepted(bootstrap, jackknife) == (divisions[drawn] == divisions[deleted])
    }
  }
}
