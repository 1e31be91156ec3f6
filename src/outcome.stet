// What a job has to make of a canvas's file. This is only for claims, and is never run.
import ./geometry { Rect, is_in }
import ./job { Job }
import ./one_pass { are_stages }
import ./patch { Patch }
import ./pgm { Layout }

// The bytes of the file before and after, and the whole image before the stack and after each of
// its filters.
pub data Outcome { original: List<u8>, stages: List<Patch>, finished: List<u8> }

// A selected pixel is that of filtering the whole image, and any other is as it was.
pub spec fn Outcome.final_pixel(self, job: Job, x: Int, y: Int) -> Int {
  if @stages.size <= job.stack.size { return 0 }
  if job.selection.selects(x, y) {
    @stages[job.stack.size].pixel(x, y)
  } else {
    @stages[0].pixel(x, y)
  }
}

pub spec fn Outcome.is_final(self, job: Job, tile: Patch) -> Bool {
  every x: Int, y: Int {
    if is_in(tile.area, x, y) { tile.pixel(x, y) == @final_pixel(job, x, y) }
  }
}

// True if a tile has the pixels that it should have at this stage.
pub spec fn Outcome.has_tile(self, job: Job, stage: Size, tile: Patch) -> Bool {
  if stage >= job.stack.size { return @is_final(job, tile) }
  stage < @stages.size and tile.is_part_of(@stages[stage])
}

// This leaves the bytes around the pixels open. So a claim that holds for every right outcome also
// says that none of those is written.
pub spec fn Outcome.is_right(self, job: Job, layout: Layout) -> Bool {
  opaque

  claim if result {
    are_stages(@stages, job.grid.bounds(), job.stack, layout.white)
  }

  job.grid.bounds() == layout.bounds()
    and are_stages(@stages, job.grid.bounds(), job.stack, layout.white)
    and layout.shows(@original, @stages[0])
    and every y in 0..layout.height {
      every x in 0..layout.width { layout.pixel_in(@finished, x, y) == @final_pixel(job, x, y) }
    }
}

// A tile that's read from the original file is part of the first stage.
pub proof fn Outcome.starts_with(self, job: Job, layout: Layout, tile: Patch) {
  require @is_right(job, layout), layout.bounds().covers(tile.area), layout.shows(@original, tile)
  claim tile.is_part_of(@stages[0])

  prove every x: Int, y: Int {
    if is_in(tile.area, x, y) { tile.pixel(x, y) == @stages[0].pixel(x, y) }
  } by {
    prove layout.pixel_in(@original, x, y) == tile.pixel(x, y)
  }
}

// The finished file shows any tile that has its final pixels.
pub proof fn Outcome.ends_with(self, job: Job, layout: Layout, tile: Patch) {
  require @is_right(job, layout), layout.bounds().covers(tile.area), @is_final(job, tile)
  claim layout.shows(@finished, tile)
}
