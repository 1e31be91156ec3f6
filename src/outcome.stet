// What a job has to make of a canvas's file. This is only for claims, and is never run.
import ./filters { Shading }
import ./geometry { Rect, is_in }
import ./job { Job }
import ./one_pass { are_stages }
import ./picture { Picture }
import ./netpbm { Layout }
import ./soft_edge { has_whole_square }

// The bytes of the file before and after, and the whole image before the stack and after each of
// its filters.
pub data Outcome { original: List<u8>, stages: List<Picture>, finished: List<u8> }

// A selected pixel is that of filtering and feathering the whole image, and any other is as it was.
pub spec fn Outcome.final_sample(self, job: Job, channel: Int, x: Int, y: Int) -> Int {
  if @stages.size <= job.stack.size { return 0 }
  if job.selection.selects(x, y) {
    soft_edge.faded(job, @stages[job.stack.size], @stages[0], channel, x, y)
  } else {
    @stages[0].sample(channel, x, y)
  }
}

pub spec fn Outcome.is_final(self, job: Job, tile: Picture) -> Bool {
  @stages.size > 0
    and tile.channels.size == @stages[0].channels.size
    and every channel: Int, x: Int, y: Int {
      if is_in(tile.area, x, y) {
        tile.sample(channel, x, y) == @final_sample(job, channel, x, y)
      }
    }
}

// True if a tile has the pixels that it should have at this stage.
pub spec fn Outcome.has_tile(self, job: Job, stage: Size, tile: Picture) -> Bool {
  if stage >= job.stack.size { return @is_final(job, tile) }
  stage < @stages.size and tile.is_part_of(@stages[stage])
}

// True if the files differ only in the bytes of selected pixels. So they have the same header, and
// the same bytes after the last pixel.
pub spec fn Outcome.keeps_the_rest(self, job: Job, layout: Layout) -> Bool {
  @finished.size == @original.size and every at in 0..@original.size {
    @finished[at] == @original[at]
      or any x: Int, y: Int { job.selects(x, y) and layout.is_byte_of(at, x, y) }
  }
}

pub spec fn Outcome.has_stages(self, job: Job, layout: Layout) -> Bool {
  shading = Shading { white: layout.white, locks_alpha: job.locks_alpha }
  are_stages(@stages, job.grid.bounds(), layout.depth, job.stack, shading)
}

// True if the stages start from the original's pixels, and the finished file has the final ones.
pub spec fn Outcome.is_right(self, job: Job, layout: Layout) -> Bool {
  opaque

  claim if result { @keeps_the_rest(job, layout) }
  claim if result { @has_stages(job, layout) }

  job.grid.bounds() == layout.bounds()
    and @has_stages(job, layout)
    and layout.shows(@original, @stages[0])
    and @keeps_the_rest(job, layout)
    and every channel in 0..layout.depth {
      every y in 0..layout.height {
        every x in 0..layout.width {
          layout.sample_in(@finished, channel, x, y) == @final_sample(job, channel, x, y)
        }
      }
    }
}

// A pixel whose whole square is selected has just what the stack made of it. With no feathering,
// every selected pixel has.
pub proof fn a_whole_square_takes_the_whole_effect(
  outcome: Outcome,
  job: Job,
  layout: Layout,
  channel: Size,
  x: Int,
  y: Int,
) {
  require outcome.is_right(job, layout), channel < layout.depth, job.selects(x, y)
  require job.feather == 0 or has_whole_square(job, x, y)
  claim layout.sample_in(outcome.finished, channel, x, y)
    == outcome.stages[job.stack.size].sample(channel, x, y)

  soft_edge.whole_square(job, outcome.stages[job.stack.size], outcome.stages[0], channel, x, y)
}

// Each channel ends up between its old value and what the stack made of it.
pub proof fn feathering_never_overshoots(
  outcome: Outcome,
  job: Job,
  layout: Layout,
  channel: Size,
  x: Int,
  y: Int,
) {
  require outcome.is_right(job, layout), channel < layout.depth, is_in(layout.bounds(), x, y)

  spec from = layout.sample_in(outcome.original, channel, x, y)
  spec to = outcome.stages[job.stack.size].sample(channel, x, y)
  claim min(from, to) <= layout.sample_in(outcome.finished, channel, x, y) <= max(from, to)
}

// A claim about every right outcome would say nothing if a slip above ruled them all out. So here's
// one: three pixels between two other bytes, of which the last two are blurred, inverted and
// feathered.
pub proof fn a_right_outcome(outcome: Outcome, job: Job, layout: Layout) {
  require layout == Layout { width: 3, height: 1, white: 100, header_size: 1 }
  require job.grid.bounds() == layout.bounds(), job.stack == [:blur(1), :invert], job.feather == 1
  require job.selection.rectangles == [Rect { left: 1, top: 0, right: 9, bottom: 9 }]
  require not job.selection.mask.selects(0, 0)
  require outcome.original == [7, 0, 0, 90, 8], outcome.finished == [7, 0, 23, 55, 8]
  require outcome.stages.size == 3,
    every image in outcome.stages { image.area == layout.bounds() and image.channels.size == 1 }
  require outcome.stages[0].channels[0].rows == [[0, 0, 90]]
  require outcome.stages[1].channels[0].rows == [[0, 30, 45]]
  require outcome.stages[2].channels[0].rows == [[100, 70, 55]]
  claim outcome.is_right(job, layout)

  prove job.selects(1, 0)
    and job.selects(2, 0)
    and layout.is_byte_of(2, 1, 0)
    and layout.is_byte_of(3, 2, 0)
  prove every x in 0..3 {
    one_pass.column_sum(outcome.stages[0], 0, x, 0, 1) == outcome.stages[0].sample(0, x, 0)
  }

  prove one_pass.mean(outcome.stages[0], 0, 1, 0, 0) == 0
  prove one_pass.mean(outcome.stages[0], 0, 1, 1, 0) == 30
  prove one_pass.mean(outcome.stages[0], 0, 1, 2, 0) == 45
  prove every x in 0..3 { soft_edge.column_count(job.selection, x, 0, 1) == min(x, 1) }
  prove soft_edge.area_count(job.selection, 0, 3, 0, 1) == 2
  prove soft_edge.area_count(job.selection, 1, 3, 0, 1) == 2
  prove outcome.final_sample(job, 0, 1, 0) == 23
  prove outcome.final_sample(job, 0, 2, 0) == 55
}

// And here's one with two channels: an opaque gray pixel beside a clear one, blurred.
pub proof fn a_right_outcome_with_alpha(outcome: Outcome, job: Job, layout: Layout) {
  require layout
    == Layout { width: 2, height: 1, white: 100, header_size: 0, format: :pam, depth: 2 }
  require job.grid.bounds() == layout.bounds(), job.stack == [:blur(1)], not job.locks_alpha
  require job.selection.rectangles == [layout.bounds()], job.feather == 0
  require outcome.original == [90, 100, 7, 0], outcome.finished == [90, 50, 90, 50]
  require outcome.stages.size == 2,
    every image in outcome.stages { image.area == layout.bounds() and image.channels.size == 2 }
  require outcome.stages[0].channels[0].rows == [[90, 7]]
  require outcome.stages[0].channels[1].rows == [[100, 0]]
  require outcome.stages[1].channels[0].rows == [[90, 90]]
  require outcome.stages[1].channels[1].rows == [[50, 50]]
  claim outcome.is_right(job, layout)

  prove one_pass.area_sum(outcome.stages[0], 0, 0, 2, 0, 1) == 9000
  prove one_pass.area_sum(outcome.stages[0], 1, 0, 2, 0, 1) == 100
}
