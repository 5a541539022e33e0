// Overlapping blocks of consecutive records. A block is named by the position where it starts, and
// one that runs past the last record goes on from the first.

// Joins the blocks, and cuts the last one short so that there are as many records as in the series.
pub fn gather<T: Copy>(series: [T], length: Int, starts: [Int]) -> List<T> {
  require 1 <= length < series.size, starts.all(start => 0 <= start < series.size)
  claim result.size == min(starts.size * length, series.size)
  claim every at, record in result {
    identical(record, series[wrapped(starts[at / length] + at % length, series.size)])
  }

  var sample = List<T>()
  sample.reserve(series.size)
  for start in starts {
    end = start + min(length, series.size - sample.size)
    sample.extend(series[start..min(end, series.size)])
    if end > series.size { sample.extend(series[..end - series.size]) }
  }

  sample
}

// Returns the records that are outside a block, in their original order.
pub fn without<T: Copy>(series: [T], length: Int, start: Int) -> List<T> {
  require 1 <= length < series.size, 0 <= start < series.size
  claim identical(result, outside_block(series, length, start))

  proof outside_is_two_runs(series, length, start)
  end = start + length
  if end <= series.size {
    series[..start] + series[end..]
  } else {
    copy series[end - series.size..start]
  }
}

// Turns the records outside the previous block into those outside the block at `start`. Unless the
// block wraps around, only one record changes.
pub fn slide<T: Copy>(series: [T], length: Int, start: Int, edit outside: List<T>) {
  from series
  require 1 <= length < series.size, 1 <= start < series.size, outside.size == series.size - length
  claim if identical(old outside, outside_block(series, length, start - 1)) {
    identical(outside, outside_block(series, length, start))
  }

  proof outside_is_two_runs(series, length, start - 1)
  if start + length <= series.size {
    outside[start - 1] = series[start - 1]
  } else {
    outside = without(series, length, start)
  }
}

// The position that's reached by going on from the first record after the last.
pub spec fn wrapped(position: Int, size: Int) -> Int {
  if position < size { position } else { position - size }
}

pub spec fn is_in_block(position: Int, size: Int, length: Int, start: Int) -> Bool {
  start <= position < start + length or position + size < start + length
}

// What's left after deleting a block's records one by one.
pub spec fn outside_block<T: Exact>(series: [T], length: Int, start: Int) -> [T] {
  range_list(0, series.size)
    .filter(at => not is_in_block(at, series.size, length, start))
    .map(at => series[at])
}

// What's outside a block is at most two runs of records.
proof fn outside_is_two_runs<T: Exact>(series: [T], length: Int, start: Int) {
  require 1 <= length < series.size, 0 <= start < series.size

  spec size = series.size
  spec first = max(start + length - size, 0)
  spec end = min(start + length, size)
  claim identical(outside_block(series, length, start), series[first..start] + series[end..])

  filter_none(range_list(0, first), at => not is_in_block(at, size, length, start))
  filter_all(range_list(first, start), at => not is_in_block(at, size, length, start))
  filter_none(range_list(start, end), at => not is_in_block(at, size, length, start))
  filter_all(range_list(end, size), at => not is_in_block(at, size, length, start))
  range_list_join(0, first, start)
  range_list_join(0, start, end)
  range_list_join(0, end, size)
}
