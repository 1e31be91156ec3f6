// How much memory a job's parts take. The figures err on the high side, to allow for the allocator.
import ./cancel
import ./filters { Filter }
import ./geometry { Grid, Rect }
import ./job { Job, Workers }
import ./schedule { Step, window_of }

// What a tile costs in the schedule's lists, and in the map of live tiles.
fn scheduled_tile_bytes(job: Job) -> Int { 512 + 96 * (job.depth - 1) }

// What a filter or a rectangle costs, from the command line to the job.
const bytes_per_argument = 512

// The allocator keeps a block for each thread and each size that it has used, even once all that
// was in it is freed. The first thread also plans, copies files and prints. Both were measured, and
// test/memory.sh has the jobs that came closest.
pub const bytes_per_worker = 2560 * 1024
const first_thread_bytes = 1536 * 1024

// Returns what the workers take even when they hold no tile.
pub fn workers_bytes(workers: Workers) -> Int { first_thread_bytes + workers * bytes_per_worker }

const list_header_bytes = 48

// A list has a header, and its items' space is rounded up, by 29% for the worst size measured.
fn list_bytes(items: Int, item_size: Int) -> Int { list_header_bytes + items * item_size * 11 / 8 }

// Each channel has its own lists.
fn row_bytes(job: Job, area: Rect) -> Int { job.depth * list_bytes(area.width(), 2) }

fn picture_bytes(job: Job, area: Rect) -> Int { area.height() * row_bytes(job, area) }

// Includes the row of pixels that's being read.
pub fn mask_bytes(grid: Grid) -> Int {
  grid.height * list_bytes(grid.width.ceil_div(64), 8) + 2 * list_bytes(grid.width, 2)
}

// Returns what the job's description takes: its filters, its rectangles and its mask.
pub fn request_bytes(job: Job) -> Int {
  (job.stack.size + job.selection.rectangles.size) * bytes_per_argument
    + if job.selection.mask.is_used() { mask_bytes(job.grid) } else { 0 }
}

// This is worked out from the region's size, so that a schedule that wouldn't fit is never built.
fn schedule_bytes(job: Job, region: Rect) -> Int {
  var area = region, tiles = job.grid.cells_under(region).size()
  for filter in reverse job.stack {
    area = window_of(job.grid, filter, area)
    tiles += job.grid.cells_under(area).size()
  }

  tiles * scheduled_tile_bytes(job)
}

// Returns what the job holds throughout a region.
pub fn fixed_bytes(job: Job, region: Rect) -> Int {
  request_bytes(job) + schedule_bytes(job, region)
}

// A row is held as bytes, and if it has several channels, also as samples in the file's order.
fn file_row_bytes(job: Job, tile: Rect) -> Int { min(job.depth, 2) * row_bytes(job, tile) }

fn filtering_bytes(job: Job, window: Rect) -> Int {
  picture_bytes(job, window) + job.depth * list_bytes(window.width(), 8)
}

// The last stage also reads the old pixels, to keep those that aren't selected.
//
// Feathering must add nothing to a plan, or it could change the tile size that a wide job chooses.
// It works in place once the filter's window and sums are freed, and its 10 bytes for each of the
// tile's columns fit in their room. Its border adds 20K at most, out of the worker's own memory.
fn finishing_bytes(job: Job, tile: Rect) -> Int {
  picture_bytes(job, tile) + file_row_bytes(job, tile)
}

// Returns what a worker needs to make a tile, apart from the tile itself.
fn scratch_bytes(job: Job, stage: Size, tile: Rect) -> Int {
  if stage == 0 { return file_row_bytes(job, tile) }

  filtering_bytes(job, window_of(job.grid, job.stack[stage - 1], tile))
    + if stage == job.stack.size { finishing_bytes(job, tile) } else { 0 }
}

// A preview's row is held as bytes, in a buffer that doubles, as base64 and as output.
fn preview_bytes(job: Job, tile: Rect) -> Int { 8 * row_bytes(job, tile) }

// Returns the most that the steps' tiles and the workers' scratch space take at once.
fn tile_bytes(job: Job, steps: [Step]) -> Int {
  var live = 0, peak = 0
  for step in steps {
    cancel.check()
    made = step.tiles.sum(tile => picture_bytes(job, tile))
    scratch = step.tiles.map(tile => scratch_bytes(job, step.stage, tile)).sorted()
    peak = max(peak, live + made + scratch.last_items(job.workers).sum())
    if step.stage == job.stack.size and job.view is not none {
      for tile in step.tiles { peak = max(peak, live + made + preview_bytes(job, tile)) }
    }

    // Finished tiles go to the disk, so they aren't kept.
    if step.stage < job.stack.size { live += made }
    live -= step.freed.sum(tile => picture_bytes(job, tile))
  }

  peak
}

// What rows of one width have freed is partly kept for others of about that width. So a job whose
// tiles have many widths strands several times what it ever holds, until the allocator takes that
// back. These were measured, and test/scattered.sh has the kinds of job that strand the most.
const stranded_per_byte_held = 5
const stranded_per_width = 512 * 1024

fn most_stranded(workers: Workers) -> Int { (8 + 2 * workers) * 1024 * 1024 }

// The workers' own memory has room for what's stranded by this many widths, or this many bytes.
const free_widths = 4
const free_bytes_held = 256 * 1024

fn stranded_bytes(job: Job, workers: Workers, held: Int) -> Int {
  // Each rectangle's edges cut tiles, and each border moves them. A mask selects whole tiles.
  widths =
    max(job.selection.rectangles.size, 1) * (1 + job.stack.count(filter => filter.border() > 0))
  by_widths = workers * (widths - free_widths) * stranded_per_width
  by_size = (held - free_bytes_held) * stranded_per_byte_held
  min(by_widths, by_size).clamp(0, most_stranded(workers))
}

// Returns all that a pass takes if its schedule and its tiles hold this much. That grows with
// `held`, so the largest pass allows for what any other strands.
fn total_bytes(job: Job, workers: Workers, held: Int) -> Int {
  request_bytes(job) + workers_bytes(workers) + held + stranded_bytes(job, workers, held)
}

pub fn pass_bytes(job: Job, region: Rect, steps: [Step]) -> Int {
  total_bytes(job, job.workers, schedule_bytes(job, region) + tile_bytes(job, steps))
}

// How far a stage of one tile's plan can stretch along an axis.
data Span { pixels: Int, cells: Int }

// The stage has `border` pixels on each side of the tile, and lies within from..to.
fn Span.new(grid: Grid, border: Int, from: Int, to: Int) -> Span {
  size = grid.tile_size
  Span {
    pixels: min(size + 2 * border, to - from),
    cells: 1 + min(2 * border.ceil_div(size), (to - 1) / size - from / size),
  }
}

// A row of pixels has a list in each cell.
fn Span.row_bytes(self, job: Job) -> Int {
  job.depth * (list_bytes(@pixels, 2) + (@cells - 1) * list_header_bytes)
}

// Returns the most of a filter's input that's alive, if its tiles are made one at a time. That's
// the cells from the first of one window to its last, in reading order.
fn input_bytes(job: Job, filter: Filter, across: Span, down: Span) -> Int {
  size = job.grid.tile_size
  cells = 1 + 2 * filter.border().ceil_div(size)
  whole_rows = min((cells - 1) * size, down.pixels)
  rest = Span { pixels: min(cells * size, across.pixels), cells: min(cells, across.cells) }
  whole_rows * across.row_bytes(job) + min(size, down.pixels - whole_rows) * rest.row_bytes(job)
}

// Returns the size of a tile with this border, or as much of that as fits in the area.
fn largest_in(area: Rect, grid: Grid, border: Int) -> Rect {
  side = grid.tile_size + 2 * border
  Rect.of_size(min(side, area.width()), min(side, area.height()))
}

// Returns a limit in which any one tile of an area can be finished, without building a schedule.
// It takes the largest tile, and has each of the stages before it at its fullest at once.
pub fn enough_for_any_tile(job: Job, workers: Workers, area: Rect) -> Int {
  grid = job.grid
  var needed = area, border = 0, tiles = 1, inputs = List<Int>(), scratch = List<Int>()
  for filter in reverse job.stack {
    needed = window_of(grid, filter, needed)
    border += filter.border()
    across = Span(grid, border, needed.left, needed.right)
    down = Span(grid, border, needed.top, needed.bottom)
    tiles += across.cells * down.cells
    inputs.push(input_bytes(job, filter, across, down))
    scratch.push(filtering_bytes(job, largest_in(needed, grid, filter.border())))
  }

  // By the time that the last filter runs, only its own input is left.
  tile = largest_in(area, grid, 0)
  preview = if job.view is none { 0 } else { preview_bytes(job, tile) }
  last =
    inputs[0] + picture_bytes(job, tile) + max(scratch[0] + finishing_bytes(job, tile), preview)
  earlier = inputs.sum() + (scratch[1..].max() else 0)
  total_bytes(job, workers, tiles * scheduled_tile_bytes(job) + max(earlier, last))
}
