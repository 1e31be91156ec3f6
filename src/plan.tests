import ./model { AnyRect, AnySelection, AnyStack, Side, SmallRadius }
import ./picture { ChannelCount }
import ./selection { Selection }

const workers_bytes = memory.workers_bytes(4)

// Blurs all of a canvas of 8 by 8 tiles. `room` is the memory that its workers leave.
fn large_job(room: Int, view: Rect? = none) -> Job {
  memory_limit = workers_bytes + room
  grid = Grid { width: 2048, height: 2048, tile_size: 256 }
  selection = Selection { rectangles: [grid.bounds()] }
  Job { grid, stack: [:blur(100)], selection, view, memory_limit, workers: 4 }
}

fn passes_of(job: Job) -> List<Pass> {
  var passes = List<Pass>()
  each_pass(job, pass => passes.push(pass))
  passes
}

test "with enough memory there's one pass" {
  expect passes_of(large_job(1 << 30)).map(pass => "{pass.region}") == ["0,0,2048,2048"]
}

test "the tiles under the view come first" {
  view = Rect { left: 300, top: 500, right: 700, bottom: 513 }
  expect passes_of(large_job(1 << 30, view)).map(pass => "{pass.region} {pass.is_visible}") == [
    "256,256,512,512 true",
    "0,0,2048,256 false",
    "0,256,256,512 false",
    "768,256,1280,512 false",
    "0,768,2048,1280 false",
  ]
}

test "less memory takes more passes, and then smaller batches" {
  (roomy, tight) = (passes_of(large_job(8 << 20)), passes_of(large_job(1_700_000)))
  expect 1 < roomy.size < tight.size and tight.size == 64
  expect roomy.all(pass => pass.peak_bytes <= workers_bytes + (8 << 20))
  expect tight.all(pass => pass.peak_bytes <= workers_bytes + 1_700_000)
}

test "a schedule that wouldn't fit is refused without being built" {
  grid = Grid { width: 100_000, height: 100_000, tile_size: 1 }
  job = Job { ..large_job(1 << 20), grid, stack: [:blur(50_000)] }
  expect passes_of(job) fails TooLittleMemory { .. }
}

test "no tile's plan takes more than the figure made from sizes alone" (
  size: (Side, Side, Side),
  depth: ChannelCount,
  radii: [SmallRadius; 3],
  any_area: AnyRect,
  view: AnyRect?,
) {
  grid = Grid { width: 2 * size.0, height: 3 * size.1, tile_size: size.2 }
  area = any_area.rect().overlap(grid.bounds()) else return
  job = Job {
    grid,
    depth,
    stack: radii[..each(1..=3)].map(radius => :blur(radius)),
    selection: Selection([area]),
    view: view?.rect(),
    memory_limit: 1 << 30,
    workers: 2,
  }

  var tiles = List<Rect>()
  grid.each_piece(area, (_, piece) => tiles.push(piece))
  for tile in tiles {
    pass = pass_for(job, Region { area: tile, is_visible: false }, 1) else panic("there's room")
    enough = memory.enough_for_any_tile(job, 2, tile)
    expect pass.peak_bytes <= enough <= memory.enough_for_any_tile(job, 2, area)
  }
}

test "each selected tile is finished once, the visible ones first, within the limit" (
  size: (Side, Side, Side),
  stack: AnyStack,
  sample: AnySelection,
  any_view: AnyRect?,
  spare_bytes: u16,
) {
  (width, height, tile_size) = size
  grid = Grid { width, height, tile_size }
  view = any_view?.rect()
  var job = Job {
    grid,
    stack: stack.map(filter => filter.filter()),
    selection: sample.selection(width, height),
    view,
    memory_limit: 0,
    workers: 2,
  }

  // Start from the least memory that lets every tile's schedule be built.
  grid.each_piece(grid.bounds(), (_, piece) => {
    job.memory_limit = max(job.memory_limit, memory.planning_bytes(job, piece) + spare_bytes)
  })

  job.memory_limit += memory.workers_bytes(job.workers)

  passes = passes_of(job)
  var finished = List<(Rect, Bool)>()
  for pass in passes {
    if pass.peak_bytes > job.memory_limit {
      expect grid.cells_under(pass.region).size() == 1
      expect pass.steps.all(step => step.tiles.size == 1)
    }

    for step in pass.steps.filter(step => step.stage == stack.size) {
      for tile in step.tiles { finished.push((tile, pass.is_visible)) }
    }
  }

  expect passes.map(pass => not pass.is_visible).is_sorted()
  expect Set.of(finished.map(((tile, _)) => grid.cell_of(tile))).size == finished.size
  for y, row in sample.chosen(width, height) {
    for x, is_chosen in row {
      if not is_chosen { continue }
      holders = finished.filter(((tile, _)) => tile.has(x, y))
      expect holders.size == 1
      if view is some(shown) and shown.has(x, y) { expect holders[0].1 }
    }
  }
}
