// Two things that a job never does to a layer, proved of every right outcome. None of this is run.
import ./filters { Filter, Shading }
import ./geometry { is_in }
import ./job { Job }
import ./netpbm { Layout }
import ./one_pass { area_sum, column_sum, filtered }
import ./outcome { Outcome, feathering_never_overshoots }
import ./picture { Picture }
import ./soft_edge { Sample, mixed, sample_of, square_counts }

// True if two layers' files have the same pixels, apart from the colors of clear ones.
pub spec fn files_look_alike(layout: Layout, first: [u8], second: [u8]) -> Bool {
  alpha = layout.depth - 1
  every channel: Int, x: Int, y: Int {
    if 0 <= channel <= alpha and is_in(layout.bounds(), x, y) {
      layout.sample_in(first, channel, x, y) == layout.sample_in(second, channel, x, y)
        or (channel != alpha and layout.sample_in(first, alpha, x, y) == 0)
    }
  }
}

pub proof fn hidden_color_never_shows(first: Outcome, second: Outcome, job: Job, layout: Layout) {
  require layout.depth is 2 | 4, first.is_right(job, layout), second.is_right(job, layout)
  require files_look_alike(layout, first.original, second.original)
  claim files_look_alike(layout, first.finished, second.finished)

  prove layout.shows(first.original, first.stages[0])
    and layout.shows(second.original, second.stages[0])

  // The images start out alike, and neither a filter nor feathering can tell them apart.
  prove look_alike(first.stages[0], second.stages[0])

  stages_look_alike(first, second, job, layout, job.stack.size)
  prove every channel: Int, x: Int, y: Int {
    if is_in(layout.bounds(), x, y) {
      first.final_sample(job, channel, x, y) == second.final_sample(job, channel, x, y)
        or (channel != layout.depth - 1 and first.final_sample(job, layout.depth - 1, x, y) == 0)
    }
  } by {
    feathering_hides(first, second, job, channel, x, y)
  }
}

pub proof fn alpha_is_kept(outcome: Outcome, job: Job, layout: Layout, x: Int, y: Int) {
  spec alpha = layout.depth - 1

  require layout.depth is 2 | 4, outcome.is_right(job, layout), is_in(layout.bounds(), x, y)
  require job.locks_alpha or every filter in job.stack { filter is not :blur(_) }

  claim layout.sample_in(outcome.finished, alpha, x, y)
    == layout.sample_in(outcome.original, alpha, x, y)

  prove every k in 0..=job.stack.size {
    outcome.stages[k].sample(alpha, x, y) == outcome.stages[0].sample(alpha, x, y)
  }

  feathering_never_overshoots(outcome, job, layout, alpha, x, y)
}

spec fn look_alike(first: Picture, second: Picture) -> Bool {
  alpha = first.channels.size - 1
  alpha is 1 | 3
    and first.area == second.area
    and first.channels.size == second.channels.size
    and every channel: Int, x: Int, y: Int {
      first.sample(channel, x, y) == second.sample(channel, x, y)
        or (channel != alpha and first.sample(alpha, x, y) == 0)
    }
}

proof fn stages_look_alike(first: Outcome, second: Outcome, job: Job, layout: Layout, k: Size) {
  require first.has_stages(job, layout), second.has_stages(job, layout), k <= job.stack.size
  require look_alike(first.stages[0], second.stages[0])
  decreases k
  claim look_alike(first.stages[k], second.stages[k])

  if k > 0 {
    stages_look_alike(first, second, job, layout, k - 1)
    shading = Shading { white: layout.white, locks_alpha: job.locks_alpha }
    (before, other) = (first.stages[k - 1], second.stages[k - 1])
    prove every channel: Int, x: Int, y: Int {
      if 0 <= channel < layout.depth and is_in(before.area, x, y) {
        first.stages[k].sample(channel, x, y) == second.stages[k].sample(channel, x, y)
          or (channel != layout.depth - 1 and first.stages[k].sample(layout.depth - 1, x, y) == 0)
      }
    } by {
      filter_hides(before, other, job.stack[k - 1], shading, channel, x, y)
    }
  }
}

// A hidden color adds nothing to a sum, so it can only reach its own pixel, and that stays clear.
proof fn filter_hides(
  first: Picture,
  second: Picture,
  filter: Filter,
  shading: Shading,
  channel: Int,
  x: Int,
  y: Int,
) {
  spec alpha = first.channels.size - 1

  require look_alike(first, second), 0 <= channel <= alpha, is_in(first.area, x, y)

  claim filtered(first, filter, shading, channel, x, y)
      == filtered(second, filter, shading, channel, x, y)
    or (channel != alpha and filtered(first, filter, shading, alpha, x, y) == 0)

  radius = filter.border()
  (left, right) = (max(x - radius, first.area.left), min(x + radius + 1, first.area.right))
  (top, bottom) = (max(y - radius, first.area.top), min(y + radius + 1, first.area.bottom))
  same_sums(first, second, channel, left, right, top, bottom)
  same_sums(first, second, alpha, left, right, top, bottom)
}

// Feathering gives a hidden color no weight, unless its pixel ends up clear.
proof fn feathering_hides(first: Outcome, second: Outcome, job: Job, channel: Int, x: Int, y: Int) {
  spec last = job.stack.size

  require last < first.stages.size, last < second.stages.size, is_in(job.grid.bounds(), x, y)
  require look_alike(first.stages[0], second.stages[0])
  require look_alike(first.stages[last], second.stages[last])
  require first.stages[0].channels.size == first.stages[last].channels.size

  spec alpha = first.stages[0].channels.size - 1
  claim first.final_sample(job, channel, x, y) == second.final_sample(job, channel, x, y)
    or (channel != alpha and first.final_sample(job, alpha, x, y) == 0)

  if 0 <= channel < alpha {
    (selected, unselected) = square_counts(job, x, y)
    mixing_hides(
      (sample_of(first.stages[last], channel, x, y), sample_of(second.stages[last], channel, x, y)),
      (sample_of(first.stages[0], channel, x, y), sample_of(second.stages[0], channel, x, y)),
      selected,
      unselected,
    )
  }
}

spec fn are_alike(colors: (Sample, Sample)) -> Bool {
  (first, second) = colors
  0 <= first.weight
    and first.weight == second.weight
    and (first.value == second.value or first.weight == 0)
}

spec fn alpha_of(color: Sample) -> Sample { Sample { value: color.weight, weight: 1 } }

proof fn mixing_hides(
  filtered: (Sample, Sample),
  original: (Sample, Sample),
  selected: Int,
  unselected: Int,
) {
  require are_alike(filtered), are_alike(original), unselected >= 0
  claim mixed(filtered.0, original.0, selected, unselected)
      == mixed(filtered.1, original.1, selected, unselected)
    or mixed(alpha_of(filtered.0), alpha_of(original.0), selected, unselected) == 0
}

proof fn same_sums(
  first: Picture,
  second: Picture,
  channel: Int,
  left: Int,
  right: Int,
  top: Int,
  bottom: Int,
) {
  require look_alike(first, second)
  decreases right - left
  claim area_sum(first, channel, left, right, top, bottom)
    == area_sum(second, channel, left, right, top, bottom)

  if left < right {
    same_sums(first, second, channel, left, right - 1, top, bottom)
    same_columns(first, second, channel, right - 1, top, bottom)
  }
}

proof fn same_columns(
  first: Picture,
  second: Picture,
  channel: Int,
  x: Int,
  top: Int,
  bottom: Int,
) {
  require look_alike(first, second)
  decreases bottom - top
  claim column_sum(first, channel, x, top, bottom) == column_sum(second, channel, x, top, bottom)

  if top < bottom { same_columns(first, second, channel, x, top, bottom - 1) }
}
