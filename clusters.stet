// Records that are grouped by a key. Clusters are numbered from 0, in the order in which their keys
// first appear, so the numbers don't depend on how a key is hashed or sorted.

pub type Clusters<T: Copy> {
  // The number of each record's cluster. Every result of the design shares this list.
  pub readonly labels: Frozen<List<Int>>,
  // The records of each cluster, side by side so that drawing one is a single copy.
  pub readonly members: List<List<T>>,
}
  // Records that each have a cluster to themselves are numbered by their positions.
  claim if @members.size == @labels.size {
    every at, label in @labels { label == at }
  }

pub fn Clusters.of<T: Copy, K: Key + Copy>(records: [T], keys: [K]) -> Clusters<T> {
  require records.size == keys.size
  claim result.divides(records)

  // Two records share a cluster exactly when their keys are equal.
  claim every a in 0..keys.size {
    every b in 0..keys.size {
      (result.labels[a] == result.labels[b]) == (keys[a] == keys[b])
    }
  }

  var numbers = Map<K, Int>(), labels = List<Int>(), members = List<List<T>>()
  for position, key in keys {
    invariant labels.size == position and numbers.size == members.size
    invariant every _, number in numbers { 0 <= number < members.size }
    invariant every at in 0..position { numbers.get(keys[at]) == labels[at] }
    invariant every a, first in numbers {
      every b, second in numbers { (first == second) == (a == b) }
    }

    invariant members.size <= position
    invariant if members.size == position {
      every at, label in labels { label == at }
    }

    invariant every at in 0..position { 0 <= labels[at] < members.size }
    invariant every cluster, group in members {
      group.size > 0 and identical(group, with_label(records, labels, cluster))
    }

    spec before = labels
    label = numbers.get_or_insert(key, members.size)
    if label == members.size { members.push([]) }
    members[label].push(records[position])
    labels.push(label)
    prove every cluster in 0..members.size {
      identical(
        with_label(records, labels, cluster),
        with_label(records, before, cluster)
          + if cluster == label { [records[position]] } else { [] },
      )
    } by {
      one_more_label(records, before, label, cluster)
    }
  }

  Clusters { labels: Frozen.of(labels), members }
}

// Returns the records of the picked clusters, one cluster after another.
pub fn Clusters.gather(self, picks: [Int]) -> List<T> {
  require picks.all(pick => 0 <= pick < @members.size)
  claim identical(result, picks.flat_map(pick => @members[pick]))

  var sample = List<T>()
  sample.reserve(@labels.size)
  for pick in picks { sample.extend(@members[pick]) }
  sample
}

// Returns the records of the other clusters. They keep their original order, since a statistic may
// depend on it, if only by its rounding.
pub fn Clusters.without(self, records: [T], cluster: Int) -> List<T> {
  require records.size == @labels.size
  claim identical(result, without_label(records, @labels, cluster))

  var rest = List<T>()
  rest.reserve(records.size)
  for position, label in @labels {
    if label != cluster { rest.push(records[position]) }
  }

  rest
}

// Each record is in one cluster, and each cluster holds all of its records, in their order.
pub spec fn Clusters.divides(self, records: [T]) -> Bool {
  @labels.size == records.size
    and (every label in @labels { 0 <= label < @members.size })
    and every cluster, group in @members {
      group.size > 0 and identical(group, with_label(records, @labels, cluster))
    }
}

pub spec fn with_label<T: Exact>(records: [T], labels: [Int], label: Int) -> [T] {
  range_list(0, labels.size).filter(at => labels[at] == label).map(at => records[at])
}

pub spec fn without_label<T: Exact>(records: [T], labels: [Int], label: Int) -> [T] {
  range_list(0, labels.size).filter(at => labels[at] != label).map(at => records[at])
}

pub proof fn one_more_label<T: Exact>(records: [T], labels: [Int], next: Int, label: Int) {
  require labels.size < records.size
  claim identical(
    with_label(records, labels + [next], label),
    with_label(records, labels, label) + if next == label { [records[labels.size]] } else { [] },
  )

  filter_same(
    range_list(0, labels.size),
    at => (labels + [next])[at] == label,
    at => labels[at] == label,
  )
}
