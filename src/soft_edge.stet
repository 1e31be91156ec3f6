// What it means to feather a whole image. This is only for claims, and is never run.
import ./geometry { is_in }
import ./job { Job }
import ./one_pass { is_weighted }
import ./picture { Picture }
import ./selection { Selection }

pub spec fn column_count(selection: Selection, x: Int, top: Int, bottom: Int) -> Int {
  decreases bottom - top
  claim 0 <= result <= max(bottom - top, 0)

  if bottom <= top { return 0 }
  column_count(selection, x, top, bottom - 1) + if selection.selects(x, bottom - 1) { 1 } else { 0 }
}

pub spec fn area_count(selection: Selection, left: Int, right: Int, top: Int, bottom: Int) -> Int {
  decreases right - left
  claim 0 <= result <= max(right - left, 0) * max(bottom - top, 0)

  if right <= left { return 0 }
  area_count(selection, left, right - 1, top, bottom)
    + column_count(selection, right - 1, top, bottom)
}

// The mean of two values, each counted some number of times. A half rounds up.
pub spec fn mean(first: Int, first_times: Int, second: Int, second_times: Int) -> Int {
  claim if first >= 0 and second >= 0 and first_times >= 0 and second_times >= 0 {
    min(first, second) <= result <= max(first, second)
  }

  times = first_times + second_times
  if times <= 0 { return first }
  (first_times * first + second_times * second + times / 2) / times
}

// One channel of a pixel. A color's weight is its alpha, if it has one, and any other weight is 1.
pub spec data Sample { value: Int, weight: Int }

pub spec fn sample_of(image: Picture, channel: Int, x: Int, y: Int) -> Sample {
  depth = image.channels.size
  Sample {
    value: image.sample(channel, x, y),
    weight: if is_weighted(depth, channel) { image.sample(depth - 1, x, y) } else { 1 },
  }
}

// What a channel becomes, given how many pixels of its square are selected and how many aren't.
pub spec fn mixed(filtered: Sample, original: Sample, selected: Int, unselected: Int) -> Int {
  opaque

  claim if unselected >= 0
      and every one in [filtered, original] { one.value >= 0 and one.weight >= 0 } {
    min(filtered.value, original.value) <= result <= max(filtered.value, original.value)
  }

  if selected <= unselected { return original.value }

  (new_times, old_times) = (selected - unselected, 2 * unselected)
  if new_times * filtered.weight + old_times * original.weight > 0 {
    mean(filtered.value, new_times * filtered.weight, original.value, old_times * original.weight)
  } else {
    mean(filtered.value, new_times, original.value, old_times)
  }
}

// How many pixels of this one's square are selected, and how many aren't.
pub spec fn square_counts(job: Job, x: Int, y: Int) -> (Int, Int) {
  opaque

  claim if is_in(job.grid.bounds(), x, y) { result.1 >= 0 }

  (left, right) = (max(x - job.feather, 0), min(x + job.feather + 1, job.grid.width))
  (top, bottom) = (max(y - job.feather, 0), min(y + job.feather + 1, job.grid.height))
  selected = area_count(job.selection, left, right, top, bottom)
  (selected, (right - left) * (bottom - top) - selected)
}

// What one channel of a selected pixel becomes.
pub spec fn faded(
  job: Job,
  filtered: Picture,
  original: Picture,
  channel: Int,
  x: Int,
  y: Int,
) -> Int {
  (selected, unselected) = square_counts(job, x, y)
  mixed(
    sample_of(filtered, channel, x, y),
    sample_of(original, channel, x, y),
    selected,
    unselected,
  )
}

pub proof fn without_left(selection: Selection, left: Int, right: Int, top: Int, bottom: Int) {
  require left < right
  decreases right - left
  claim area_count(selection, left + 1, right, top, bottom)
    == area_count(selection, left, right, top, bottom) - column_count(selection, left, top, bottom)

  if left + 1 < right { without_left(selection, left, right - 1, top, bottom) }
}

proof fn whole_area(selection: Selection, left: Int, right: Int, top: Int, bottom: Int) {
  require left <= right, top <= bottom
  require every x in left..right {
    every y in top..bottom { selection.selects(x, y) }
  }

  decreases right - left
  claim area_count(selection, left, right, top, bottom) == (right - left) * (bottom - top)

  if left < right { whole_area(selection, left, right - 1, top, bottom) }
}

// True if the canvas has no unselected pixel within the job's feathering of this one.
pub spec fn has_whole_square(job: Job, x: Int, y: Int) -> Bool {
  every i: Int, j: Int {
    if is_in(job.grid.bounds(), i, j)
        and max(i - x, x - i) <= job.feather
        and max(j - y, y - j) <= job.feather {
      job.selection.selects(i, j)
    }
  }
}

pub proof fn nothing_to_mix(filtered: Sample, original: Sample, selected: Int) {
  require selected > 0, filtered.value >= 0
  claim mixed(filtered, original, selected, 0) == filtered.value
}

pub proof fn whole_square(
  job: Job,
  filtered: Picture,
  original: Picture,
  channel: Int,
  x: Int,
  y: Int,
) {
  require is_in(job.grid.bounds(), x, y), has_whole_square(job, x, y)
  claim faded(job, filtered, original, channel, x, y) == filtered.sample(channel, x, y)

  (left, right) = (max(x - job.feather, 0), min(x + job.feather + 1, job.grid.width))
  (top, bottom) = (max(y - job.feather, 0), min(y + job.feather + 1, job.grid.height))
  whole_area(job.selection, left, right, top, bottom)
  size = (right - left) * (bottom - top)
  nothing_to_mix(sample_of(filtered, channel, x, y), sample_of(original, channel, x, y), size)
}
