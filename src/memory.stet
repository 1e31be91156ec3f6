// How much memory a planned pass takes. The figures err high, to allow for the allocator.
part memory_bound

import ./cancel
import ./filters { Filter }
import ./geometry { Grid, Rect }
import ./job { Job, Workers }
import ./schedule { Step, window_of }
import ./stranded

// What a tile costs in the schedule's lists, and in the map of live tiles.
fn bytes_per_scheduled_tile(job: Job) -> Int { 512 + 96 * (job.depth - 1) }

// What a filter or a rectangle costs, from the command line to the job.
const bytes_per_argument = 512

// The allocator keeps a block for each thread and each size that it has used, even once all that
// was in it is freed. The first thread also plans, copies files and prints. Both were measured, and
// test/memory.py has the jobs that came closest.
pub const bytes_per_worker = 2560 * 1024
const first_thread_bytes = 1536 * 1024

// Returns what the workers take even when they hold no tile.
pub fn workers_bytes(workers: Workers) -> Int { first_thread_bytes + workers * bytes_per_worker }

const list_header_bytes = 48

// A list has a header, and its items' space is rounded up, by 29% for the worst size measured.
fn list_bytes(items: Int, item_size: Int) -> Int { list_header_bytes + items * item_size * 11 / 8 }

// Each channel has its own lists.
fn row_bytes(job: Job, area: Rect) -> Int { job.depth * list_bytes(area.width(), 2) }

fn picture_bytes(job: Job, area: Rect) -> Int { area.height() * row_bytes(job, area) }

// Includes the row of pixels that's being read.
pub fn mask_bytes(grid: Grid) -> Int {
  grid.height * list_bytes(grid.width.ceil_div(64), 8) + 2 * list_bytes(grid.width, 2)
}

// Returns what the job's description takes: its filters, its rectangles and its mask.
pub fn request_bytes(job: Job) -> Int {
  (job.stack.size + job.selection.rectangles.size) * bytes_per_argument
    + if job.selection.mask.is_used() { mask_bytes(job.grid) } else { 0 }
}

// This is worked out from the region's size, so that a schedule that wouldn't fit is never built.
fn schedule_bytes(job: Job, region: Rect) -> Int {
  var area = region, tiles = job.grid.cells_under(region).size()
  for filter in reverse job.stack {
    area = window_of(job.grid, filter, area)
    tiles += job.grid.cells_under(area).size()
  }

  tiles * bytes_per_scheduled_tile(job)
}

// Returns what it takes just to plan a region, which decides whether its schedule is built. It
// leaves out the workers and the pixels, so only `pass_bytes` says whether the pass fits.
pub fn planning_bytes(job: Job, region: Rect) -> Int {
  request_bytes(job) + schedule_bytes(job, region)
}

// A row is held as bytes, and if it has several channels, also as samples in the file's order.
fn file_row_bytes(job: Job, tile: Rect) -> Int { min(job.depth, 2) * row_bytes(job, tile) }

fn filtering_bytes(job: Job, window: Rect) -> Int {
  picture_bytes(job, window) + job.depth * list_bytes(window.width(), 8)
}

// The last stage also reads the old pixels, to keep those that aren't selected.
//
// Feathering must add nothing to a plan, or it could change the tile size that a wide job chooses.
// It works in place once the filter's window and sums are freed, and its 10 bytes for each of the
// tile's columns fit in their room. Its border adds 20K at most, out of the worker's own memory.
fn finishing_bytes(job: Job, tile: Rect) -> Int {
  picture_bytes(job, tile) + file_row_bytes(job, tile)
}

// Returns what a worker needs to make a tile, apart from the tile itself.
fn scratch_bytes(job: Job, stage: Size, tile: Rect) -> Int {
  if stage == 0 { return file_row_bytes(job, tile) }

  filtering_bytes(job, window_of(job.grid, job.stack[stage - 1], tile))
    + if stage == job.stack.size { finishing_bytes(job, tile) } else { 0 }
}

// A preview's row is held as bytes, in a buffer that doubles, as base64 and as output.
fn preview_bytes(job: Job, tile: Rect) -> Int { 8 * row_bytes(job, tile) }

// Returns the most that the steps' tiles and the workers' scratch space take at once.
fn peak_pixel_bytes(job: Job, steps: [Step]) -> Int {
  var live = 0, peak = 0
  for step in steps {
    cancel.check()
    made = step.tiles.sum(tile => picture_bytes(job, tile))
    scratch = step.tiles.map(tile => scratch_bytes(job, step.stage, tile)).sorted()
    peak = max(peak, live + made + scratch.last_items(job.workers).sum())
    if step.stage == job.stack.size and job.view is not none {
      for tile in step.tiles { peak = max(peak, live + made + preview_bytes(job, tile)) }
    }

    // Finished tiles go to the disk, so they aren't kept.
    if step.stage < job.stack.size { live += made }
    live -= step.freed.sum(tile => picture_bytes(job, tile))
  }

  peak
}

// Returns all that a pass takes if its schedule and its tiles hold this much. That grows with
// `held`, so the largest pass allows for what any other strands.
fn total_bytes(job: Job, workers: Workers, held: Int) -> Int {
  request_bytes(job) + workers_bytes(workers) + held + stranded.allowance(job, workers, held)
}

pub fn pass_bytes(job: Job, region: Rect, steps: [Step]) -> Int {
  total_bytes(job, job.workers, schedule_bytes(job, region) + peak_pixel_bytes(job, steps))
}
