// Divides a job into passes that each fit in its memory limit, with the visible ones first.
//
// A pass finishes the tiles of one region, and frees all that it made. So neighboring passes both
// work out the border between them: less memory costs more time.
part limit_search

import ./cancel
import ./geometry { Cell, Grid, Rect, is_in, is_in_any }
import ./job { Job }
import ./memory
import ./schedule { Step, any_makes }

// A batch has a few tiles for each worker, so that few workers are idle as it ends.
const tiles_per_worker = 4

pub data Pass { region: Rect, is_visible: Bool, steps: List<Step>, peak_bytes: Int }

// True if the pass makes this pixel of the stack's last stage.
pub spec fn Pass.finishes(self, job: Job, x: Int, y: Int) -> Bool {
  any_makes(@steps, job.stack.size, x, y)
}

// The same job is accepted with `needed_bytes`, or any larger limit.
pub data TooLittleMemory { needed_bytes: Int }

pub TooLittleMemory is Shown {
  fn text(self) -> LogLine {
    "this job needs at least --memory {@needed_bytes.ceil_div(1024)}K"
  }
}

// A region's edges never divide a tile's selected pixels, so each tile is finished by one pass.
data Region { area: Rect, is_visible: Bool }

// True if the region says correctly, for each of its pixels, whether that's visible.
spec fn Region.is_labeled(self, job: Job) -> Bool {
  every x: Int, y: Int {
    if is_in(@area, x, y) { @is_visible == job.is_visible(x, y) }
  }
}

// Returns the visible tiles, and then the rest of the canvas around them.
fn first_regions(job: Job) -> List<Region> {
  claim every x: Int, y: Int {
    if is_in(job.grid.bounds(), x, y) {
      any region in result { is_in(region.area, x, y) }
    }
  }

  claim every i, region in result { region.is_labeled(job) and (i == 0 or not region.is_visible) }

  whole = job.grid.bounds()
  on_screen = job.view?.overlap(whole) else return [Region { area: whole, is_visible: false }]
  visible = job.grid.whole_tiles(on_screen)
  prove every x: Int, y: Int { is_in(visible, x, y) == job.is_visible(x, y) }

  var around = List<Rect>()
  if visible.top > 0 { around.push(Rect { ..whole, bottom: visible.top }) }
  if visible.left > 0 {
    around.push(Rect { ..visible, left: 0, right: visible.left })
  }

  if visible.right < whole.right {
    around.push(Rect { ..visible, left: visible.right, right: whole.right })
  }

  if visible.bottom < whole.bottom { around.push(Rect { ..whole, top: visible.bottom }) }

  var regions: List<Region> = [Region { area: visible, is_visible: true }]
  regions + around.map(area => Region { area, is_visible: false })
}

// Cuts an area across its longer side, along a line of the grid. Returns none for a single tile.
fn halves(grid: Grid, area: Rect) -> (Rect, Rect)? {
  claim every x: Int, y: Int {
    if result is some((first, second)) {
      is_in(area, x, y) == (is_in(first, x, y) or is_in(second, x, y))
    }
  }

  cells = grid.cells_under(area)
  if cells.size() == 1 { return none }

  if cells.width() >= cells.height() {
    middle = (cells.left + cells.width() / 2) * grid.tile_size
    (Rect { ..area, right: middle }, Rect { ..area, left: middle })
  } else {
    middle = (cells.top + cells.height() / 2) * grid.tile_size
    (Rect { ..area, bottom: middle }, Rect { ..area, top: middle })
  }
}

// Returns a tile for each cell of the area that has selected pixels, in reading order.
fn selected_tiles(job: Job, area: Rect) -> List<Rect> {
  claim if succeeds {
    every tile in result { area.covers(tile) }
  }

  claim every x: Int, y: Int {
    if succeeds and is_in(area, x, y) and job.selects(x, y) { is_in_any(result, x, y) }
  }

  var tiles = List<Rect>()
  cells = job.grid.cells_under(area)
  for row in cells.top..cells.bottom {
    for column in cells.left..cells.right {
      invariant every x: Int, y: Int {
        if is_in(area, x, y)
            and job.selects(x, y)
            and (y < row * job.grid.tile_size
              or (y < (row + 1) * job.grid.tile_size and x < column * job.grid.tile_size)) {
          is_in_any(tiles, x, y)
        }
      }

      cancel.check()
      piece = job.grid.piece(area, Cell { row, column })
      if job.selection.bounds_in(piece) is some(tile) { tiles.push(tile) }
    }
  }

  tiles
}

// True if the pass finishes all of the region's selected pixels, and none outside it.
spec fn Pass.is_for(self, job: Job, region: Region) -> Bool {
  @is_visible == region.is_visible and every x: Int, y: Int {
    if is_in(region.area, x, y) {
      @finishes(job, x, y) or not job.selects(x, y)
    } else {
      not @finishes(job, x, y)
    }
  }
}

// Returns none if just planning the pass would go over the limit.
fn pass_for(job: Job, region: Region, batch_size: Size) -> Pass? {
  claim if succeeds and result is some(pass) { pass.is_for(job, region) }

  if memory.planning_bytes(job, region.area) > job.memory_limit { return none }

  outputs = selected_tiles(job, region.area)
  steps = schedule.steps_for(job.grid, job.stack, outputs, batch_size)
  peak_bytes = memory.pass_bytes(job, region.area, steps)
  Pass { region: region.area, is_visible: region.is_visible, steps, peak_bytes }
}

// A single tile can't be divided, so the tiles that it reads are made in smaller and smaller
// batches, until the pass fits or makes them one at a time.
fn pass_for_one_tile(job: Job, region: Region) -> Pass {
  claim if succeeds { result.is_for(job, region) }

  var batch_size: Size = job.workers * tiles_per_worker
  loop {
    pass = pass_for(job, region, batch_size) else {
      // This ends the planning, so the figure has to cover the job's other tiles too.
      fail TooLittleMemory { needed_bytes: memory.enough_for_any_tile(job, 1, job.selected_area()) }
    }

    if pass.peak_bytes <= job.memory_limit or batch_size == 1 { return pass }
    batch_size /= 2
  }
}

// Plans a job's passes one at a time. The last of the pending regions is the next.
pub type Planner { pending: List<Region> }

// True if the pixel is left for a later pass.
pub spec fn Planner.has_left(self, x: Int, y: Int) -> Bool {
  any region in @pending { is_in(region.area, x, y) }
}

// True if the visible regions will be taken before the others.
pub spec fn Planner.is_in_order(self, job: Job) -> Bool {
  (every region in @pending { region.is_labeled(job) }) and every j in 0..@pending.size {
    every i in 0..j {
      if @pending[i].is_visible { @pending[j].is_visible }
    }
  }
}

pub fn Planner.new(job: Job) -> Planner {
  claim result.is_in_order(job)
  claim every x: Int, y: Int {
    if job.selects(x, y) { result.has_left(x, y) }
  }

  Planner { pending: first_regions(job).reversed() }
}

// Returns the next pass, or none at the end. A pass is over the limit only if it's a single tile
// that can't be made in less, which a job that has passed its survey doesn't have.
pub fn Planner.next(edit self, job: Job) -> Pass? {
  proved require @is_in_order(job)
  claim if succeeds { @is_in_order(job) }

  // No selected pixel is dropped.
  claim every x: Int, y: Int {
    if succeeds and job.selects(x, y) and (old self).has_left(x, y) {
      result is some(pass) and (pass.finishes(job, x, y) or @has_left(x, y))
    }
  }

  // A pass has only visible tiles or none, and in that case none is left for later.
  claim every x: Int, y: Int {
    if succeeds and result is some(pass) and pass.finishes(job, x, y) {
      pass.is_visible == job.is_visible(x, y)
    }
  }

  claim every x: Int, y: Int {
    if succeeds and result is some(pass) and not pass.is_visible and @has_left(x, y) {
      not job.is_visible(x, y)
    }
  }

  while @pending.pop() is some(next) {
    invariant @is_in_order(job)
    invariant every x: Int, y: Int {
      if job.selects(x, y) and (old self).has_left(x, y) { @has_left(x, y) }
    }

    cancel.check()
    region = Region { ..next, area: job.selection.bounds_in(next.area) else continue }
    (first, second) = halves(job.grid, region.area) else return pass_for_one_tile(job, region)
    if pass_for(job, region, job.workers * tiles_per_worker) is some(pass)
        and pass.peak_bytes <= job.memory_limit {
      return pass
    }

    @pending.push(Region { ..region, area: second })
    @pending.push(Region { ..region, area: first })
  }

  none
}

pub fn each_pass<E>(job: Job, visit: fn(Pass) fails E) {
  var planner = Planner(job)
  while planner.next(job) is some(pass) { visit(pass) }
}
