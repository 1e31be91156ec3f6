// An upper bound on what one tile's pass takes, made from sizes alone, for where planning the pass
// would take too long or too much memory.
part of memory

// How far a stage of one tile's plan can stretch along an axis.
data Span { pixels: Int, cells: Int }

// The stage has `border` pixels on each side of the tile, and lies within from..to.
fn Span.new(grid: Grid, border: Int, from: Int, to: Int) -> Span {
  size = grid.tile_size
  Span {
    pixels: min(size + 2 * border, to - from),
    cells: 1 + min(2 * border.ceil_div(size), (to - 1) / size - from / size),
  }
}

// A row of pixels has a list in each cell.
fn Span.row_bytes(self, job: Job) -> Int {
  job.depth * (list_bytes(@pixels, 2) + (@cells - 1) * list_header_bytes)
}

// Returns the most of a filter's input that's alive, if its tiles are made one at a time. That's
// the cells from the first of one window to its last, in reading order.
fn input_bytes(job: Job, filter: Filter, across: Span, down: Span) -> Int {
  size = job.grid.tile_size
  cells = 1 + 2 * filter.border().ceil_div(size)
  whole_rows = min((cells - 1) * size, down.pixels)
  rest = Span { pixels: min(cells * size, across.pixels), cells: min(cells, across.cells) }
  whole_rows * across.row_bytes(job) + min(size, down.pixels - whole_rows) * rest.row_bytes(job)
}

// Returns the size of a tile with this border, or as much of that as fits in the area.
fn largest_in(area: Rect, grid: Grid, border: Int) -> Rect {
  side = grid.tile_size + 2 * border
  Rect.of_size(min(side, area.width()), min(side, area.height()))
}

// Returns a limit in which any one tile of an area can be finished, without building a schedule.
// It takes the largest tile, and has each of the stages before it at its fullest at once.
pub fn enough_for_any_tile(job: Job, workers: Workers, area: Rect) -> Int {
  grid = job.grid
  var needed = area, border = 0, tiles = 1, inputs = List<Int>(), scratch = List<Int>()
  for filter in reverse job.stack {
    needed = window_of(grid, filter, needed)
    border += filter.border()
    across = Span(grid, border, needed.left, needed.right)
    down = Span(grid, border, needed.top, needed.bottom)
    tiles += across.cells * down.cells
    inputs.push(input_bytes(job, filter, across, down))
    scratch.push(filtering_bytes(job, largest_in(needed, grid, filter.border())))
  }

  // By the time that the last filter runs, only its own input is left.
  tile = largest_in(area, grid, 0)
  preview = if job.view is none { 0 } else { preview_bytes(job, tile) }
  last =
    inputs[0] + picture_bytes(job, tile) + max(scratch[0] + finishing_bytes(job, tile), preview)
  earlier = inputs.sum() + (scratch[1..].max() else 0)
  total_bytes(job, workers, tiles * bytes_per_scheduled_tile(job) + max(earlier, last))
}
