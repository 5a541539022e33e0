// Records that are grouped by a key. Clusters are numbered from 0, in the order in which their keys
// first appear, so the numbers don't depend on how a key is hashed or sorted.

pub type Clusters<T: Copy> {
  // The number of each record's cluster.
  labels: List<Int>,
  // The records of each cluster, side by side so that drawing one is a single copy.
  pub readonly members: List<List<T>>,
}

pub fn Clusters.of<T: Copy, K: Key + Copy>(records: [T], keys: [K]) -> Clusters<T> {
  require records.size == keys.size

  var numbers = Map<K, Int>(), labels = List<Int>(), members = List<List<T>>()
  for position, key in keys {
    label = numbers.get_or_insert(key, members.size)
    if label == members.size { members.push([]) }
    members[label].push(records[position])
    labels.push(label)
  }

  Clusters { labels, members }
}

// Returns the records of the picked clusters, one cluster after another.
pub fn Clusters.gather(self, picks: [Int]) -> List<T> {
  var sample = List<T>()
  sample.reserve(@labels.size)
  for pick in picks { sample.extend(@members[pick]) }
  sample
}

// Returns the records of the other clusters. They keep their original order, since a statistic may
// depend on it, if only by its rounding.
pub fn Clusters.without(self, records: [T], cluster: Int) -> List<T> {
  require records.size == @labels.size

  var rest = List<T>()
  rest.reserve(records.size)
  for position, label in @labels {
    if label != cluster { rest.push(records[position]) }
  }

  rest
}
