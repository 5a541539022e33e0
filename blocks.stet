// Overlapping blocks of consecutive records. A block is named by the position where it starts, and
// one that runs past the last record goes on from the first.

// Joins the blocks, and cuts the last one short so that there are as many records as in the series.
pub fn gather<T: Copy>(series: [T], length: Int, starts: [Int]) -> List<T> {
  require 1 <= length < series.size

  var sample = List<T>()
  sample.reserve(series.size)
  for start in starts {
    end = start + min(length, series.size - sample.size)
    sample.extend(series[start..min(end, series.size)])
    if end > series.size { sample.extend(series[..end - series.size]) }
  }

  sample
}

// Returns the records that are outside a block, in their original order.
pub fn without<T: Copy>(series: [T], length: Int, start: Int) -> List<T> {
  require 1 <= length < series.size, 0 <= start < series.size

  end = start + length
  if end <= series.size {
    series[..start] + series[end..]
  } else {
    copy series[end - series.size..start]
  }
}

// Turns the records outside the previous block into those outside the block at `start`. Unless the
// block wraps around, only one record changes.
pub fn slide<T: Copy>(series: [T], length: Int, start: Int, edit outside: List<T>) {
  from series
  require 1 <= length < series.size, 1 <= start < series.size, outside.size == series.size - length

  if start + length <= series.size {
    outside[start - 1] = series[start - 1]
  } else {
    outside = without(series, length, start)
  }
}
