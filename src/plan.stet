// Divides a job into passes that each fit in its memory limit, with the visible ones first.
//
// A pass finishes the tiles of one region, and frees all that it made. So neighboring passes both
// work out the border between them: less memory costs more time.
import ./geometry { Grid, Rect }
import ./job { Job }
import ./memory
import ./schedule { Step, any_makes }

// A batch has a few tiles for each worker, so that few workers are idle as it ends.
const tiles_per_worker = 4

pub data Pass { region: Rect, is_visible: Bool, steps: List<Step>, peak_bytes: Int }

// True if the pass makes this pixel of the stack's last stage.
pub spec fn Pass.finishes(self, job: Job, x: Int, y: Int) -> Bool {
  any_makes(@steps, job.stack.size, x, y)
}

pub data TooLittleMemory { needed_bytes: Int }

pub TooLittleMemory is Shown {
  fn text(self) -> LogLine {
    "this job needs at least --memory {@needed_bytes.ceil_div(1024)}K"
  }
}

// A region's edges never divide a tile's selected pixels, so each tile is finished by one pass.
data Region { area: Rect, is_visible: Bool }

// Returns the visible tiles, and then the rest of the canvas around them.
fn first_regions(grid: Grid, view: Rect?) -> List<Region> {
  whole = grid.bounds()
  on_screen = view?.overlap(whole) else return [Region { area: whole, is_visible: false }]
  visible = grid.whole_tiles(on_screen)

  var around = List<Rect>()
  if visible.top > 0 { around.push(Rect { ..whole, bottom: visible.top }) }
  if visible.left > 0 {
    around.push(Rect { ..visible, left: 0, right: visible.left })
  }

  if visible.right < whole.right {
    around.push(Rect { ..visible, left: visible.right, right: whole.right })
  }

  if visible.bottom < whole.bottom { around.push(Rect { ..whole, top: visible.bottom }) }

  var regions: List<Region> = [Region { area: visible, is_visible: true }]
  regions + around.map(area => Region { area, is_visible: false })
}

// Cuts an area across its longer side, along a line of the grid. Returns none for a single tile.
fn halves(grid: Grid, area: Rect) -> (Rect, Rect)? {
  cells = grid.cells_under(area)
  if cells.size() == 1 { return none }

  if cells.width() >= cells.height() {
    middle = (cells.left + cells.width() / 2) * grid.tile_size
    (Rect { ..area, right: middle }, Rect { ..area, left: middle })
  } else {
    middle = (cells.top + cells.height() / 2) * grid.tile_size
    (Rect { ..area, bottom: middle }, Rect { ..area, top: middle })
  }
}

// Returns none if the schedule alone would be over the limit.
fn pass_for(job: Job, region: Region, batch_size: Size) -> Pass? {
  fixed_bytes = memory.fixed_bytes(job, region.area)
  if fixed_bytes > job.memory_limit { return none }

  var outputs = List<Rect>()
  job.grid.each_piece(region.area, (_, piece) => {
    if job.selection.bounds_in(piece) is some(tile) { outputs.push(tile) }
  })

  steps = schedule.steps_for(job.grid, job.stack, outputs, batch_size)
  peak_bytes = fixed_bytes + memory.workers_bytes(job.workers) + memory.tile_bytes(job, steps)
  Pass { region: region.area, is_visible: region.is_visible, steps, peak_bytes }
}

// A single tile can't be divided, so it gives up workers until it fits or has only one.
fn pass_for_one_tile(job: Job, region: Region) -> Pass {
  var batch_size: Size = job.workers * tiles_per_worker
  loop {
    pass = pass_for(job, region, batch_size)
      else fail TooLittleMemory { needed_bytes: memory.fixed_bytes(job, region.area) }

    if pass.peak_bytes <= job.memory_limit or batch_size == 1 { return pass }
    batch_size /= 2
  }
}

// Plans the passes one at a time, in order. A pass is over the limit only if it's a single tile
// that can't be made in less, and it's for the caller to refuse that.
pub fn each_pass<E>(job: Job, visit: fn(Pass) fails E) {
  var pending = first_regions(job.grid, job.view).reversed()
  while pending.pop() is some(next) {
    region = Region { ..next, area: job.selection.bounds_in(next.area) else continue }
    (first, second) = halves(job.grid, region.area) else {
      visit(pass_for_one_tile(job, region))
      continue
    }

    if pass_for(job, region, job.workers * tiles_per_worker) is some(pass)
        and pass.peak_bytes <= job.memory_limit {
      visit(pass)
    } else {
      pending.push(Region { ..region, area: second })
      pending.push(Region { ..region, area: first })
    }
  }
}
