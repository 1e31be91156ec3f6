import ./filters { Filter }
import ./geometry { Grid, Rect }
import ./model { AnyRect, Side, SmallRadius }
import ./netpbm { Layout }
import ./picture { ChannelCount }
import ./request { ByteCount, Options }
import ./selection { Selection }

pub type FewWorkers = Int where 1 <= it <= 3

// Like `choose`, but it starts from the workers that the job has, whatever this machine's cores.
fn survey(edit job: Job, chooses_size: Bool = false) -> Int {
  given_size: Length? = if chooses_size { none } else { job.grid.tile_size }
  choose_tile_size(edit job, tile_sizes(job.stack, given_size)).tiles
}

// Surveys the job, with the limit that it asks for if it's refused.
pub fn with_enough_memory(take job: Job) -> Job {
  _ = survey(edit job) catch TooLittleMemory(e) {
    expect e.needed_bytes > job.memory_limit
    job.memory_limit = e.needed_bytes
    survey(edit job)
  }

  job
}

// Returns the limit that the job asks for, or none if it's accepted with this one.
fn figure_for(job: Job, memory_limit: Int, chooses_size: Bool = false) -> Int? {
  var tried = Job { ..job, memory_limit }
  _ = survey(edit tried, chooses_size) catch TooLittleMemory(e) { return e.needed_bytes }
  none
}

// Returns how many pixels the job's filters read, for each of the workers that its survey leaves.
fn pixels_per_worker(take job: Job, chooses_size: Bool = false) -> Int {
  _ = survey(edit job, chooses_size)
  var pixels = 0
  plan.each_pass(job, pass => {
    for step in pass.steps {
      border = if step.stage == 0 { 0 } else { job.stack[step.stage - 1].border() }
      pixels += step.tiles.sum(tile => tile.with_border(border, job.grid.bounds()).size())
    }
  })

  pixels / job.workers
}

fn limited_to(bytes: Int) -> Options {
  Options {
    select: [],
    mask: none,
    lock_alpha: false,
    view: none,
    tile: none,
    memory: ByteCount { bytes },
    workers: none,
  }
}

// Returns the job that these options make of an 8-bit canvas, on a machine with four cores.
fn requested(width: Int, height: Int, stack: List<Filter>, options: Options) -> Job {
  job = options.job(stack, Layout { width, height, white: 255, header_size: 0 })
  Job { ..job, workers: min(4, room_for_workers(job)) }
}

fn scaled(area: Rect, scale: Int) -> Rect {
  Rect {
    left: area.left * scale,
    top: area.top * scale,
    right: area.right * scale,
    bottom: area.bottom * scale,
  }
}

test "a job gives up workers before it's refused" {
  grid = Grid { width: 8, height: 8, tile_size: 8 }
  selection = Selection { rectangles: [grid.bounds()] }
  room_for = each(0..=4)
  memory_limit = memory.workers_bytes(1) + (room_for - 1) * memory.bytes_per_worker + 100_000
  var job = Job { grid, stack: [:invert], selection, view: none, memory_limit, workers: 3 }
  if room_for == 0 {
    expect survey(edit job) fails TooLittleMemory { .. }
  } else {
    expect survey(edit job) == 1
  }

  expect job.workers == room_for.clamp(1, 3)
}

// At the smallest scale a job's plan takes more memory than its pixels, and at the largest far
// less.
test "a refusal's figure is enough, and is exact if the plan could be counted" (
  size: (Side, Side, Side),
  depth: ChannelCount,
  radii: [SmallRadius; 3],
  selected: List<AnyRect>,
  view: AnyRect?,
  workers: FewWorkers,
  limit: u16,
  spare_bytes: u32,
) {
  scale = each(1, 7, 301)
  grid = Grid { width: size.0 * scale, height: size.1 * scale, tile_size: size.2 * scale }
  corner = Rect { ..grid.bounds(), left: grid.width - 1, top: grid.height - 1 }
  job = Job {
    grid,
    depth,
    stack: radii.map(radius => :blur(radius * scale / 2)),
    selection: Selection(selected.map(area => scaled(area.rect(), scale)) + [corner]),
    view: view.map(area => scaled(area.rect(), scale)),
    memory_limit: 0,
    workers,
  }

  first = figure_for(job, limit) else panic("no job fits in 64K")
  expect figure_for(job, first) is none and figure_for(job, first + spare_bytes) is none

  alone = Job { ..job, memory_limit: memory.workers_bytes(1), workers: 1 }
  exact = figure_for(job, alone.memory_limit) else panic("a worker leaves no room")
  expect figure_for(job, exact) is none and figure_for(job, exact + spare_bytes) is none
  expect exact == Estimate(alone).peak_bytes

  // With several filters, a larger batch can free its inputs sooner, and so fit in a little less.
  single = Job { ..job, stack: [job.stack[0]] }
  least = figure_for(single, alone.memory_limit) else panic("a worker leaves no room")
  expect figure_for(single, least - 1) == least and figure_for(single, least) is none
}

test "a job that chooses its tile size is accepted with its figure, or any larger limit" (
  size: (Side, Side),
  radii: [SmallRadius; 2],
  limit: u16,
  spare_bytes: u32,
) {
  stack: List<Filter> = [:blur(257 + 500 * radii[0]), :blur(200 * radii[1])]
  job = requested(250 * size.0, 250 * size.1, stack, limited_to(0))
  figure = figure_for(job, each(Int(limit), memory.workers_bytes(1)), chooses_size: true)
    else panic("it can't fit")
  expect figure_for(job, figure, chooses_size: true) is none
  expect figure_for(job, figure + spare_bytes, chooses_size: true) is none
}

test "a figure is enough even if a larger batch would fit in less" {
  grid = Grid { width: 7, height: 42, tile_size: 14 }
  selection = Selection { rectangles: [Rect.of_size(7, 28)] }
  stack: List<Filter> = [:blur(3), :blur(7), :blur(7)]
  job = Job { grid, stack, selection, view: none, memory_limit: 0, workers: 1 }
  figure = figure_for(job, memory.workers_bytes(1)) else panic("a worker leaves no room")
  for spare_bytes in 0..4096 by 64 { expect figure_for(job, figure + spare_bytes) is none }
}

test "a wide Gaussian blur is no more work for each of four workers than for one alone" {
  grid = Grid { width: 8000, height: 6000, tile_size: 512 }
  job = Job {
    grid,
    stack: [:blur(1500), :blur(1500), :blur(1500)],
    selection: Selection { rectangles: [grid.bounds()] },
    view: none,
    memory_limit: 256 << 20,
    workers: 4,
  }

  expect pixels_per_worker(job) <= pixels_per_worker(Job { ..job, workers: 1 })
}

test "a wide blur with no --tile is at most twice the work of --tile 1000" {
  (radius, count, megabytes) = each((3000, 1, 256), (1500, 3, 256), (2000, 3, 300))
  stack = List<Filter>.filled(count, :blur(radius))
  options = limited_to(megabytes << 20)
  expect pixels_per_worker(requested(8000, 6000, stack, options), chooses_size: true)
    <= 2 * pixels_per_worker(requested(8000, 6000, stack, Options { ..options, tile: 1000 }))
}

// `room` is what the limit has beyond the needs of the tiles that the job is compared with, in
// units of 256K.
test "a wide job fits wherever a usual tile size does, and isn't much slower" (
  size: (Side, Side),
  wide: SmallRadius,
  other: SmallRadius?,
  view: AnyRect?,
  room: u8,
) {
  (width, height) = (250 * size.0, 250 * size.1)
  var stack: List<Filter> = [:sharpen(257 + 300 * wide, 100)]
  if other is some(radius) { stack.push(:blur(200 * radius)) }

  tile = each(256, 500, 1000)
  var options = Options {
    ..limited_to(memory.workers_bytes(1)),
    view: view.map(area => scaled(area.rect(), 250)),
  }

  needed =
    with_enough_memory(requested(width, height, stack, Options { ..options, tile })).memory_limit
  options.memory.bytes = needed + (Int(room) << 18)

  var job = requested(width, height, stack, options)
  var given = requested(width, height, stack, Options { ..options, tile })
  _ = survey(edit job, chooses_size: true)
  _ = survey(edit given)
  expect given.grid.tile_size == tile

  // Unlike pixels for each worker, this allows for workers that a few large tiles leave idle.
  expect Estimate(job).time <= 2 * Estimate(given).time
  plan.each_pass(job, pass => { expect pass.peak_bytes <= job.memory_limit })
}

// `room` is in units of 256K, and a radius in units of 200 pixels.
test "allowing more workers never gives each of them more to do" (
  size: (Side, Side),
  radii: [SmallRadius; 2],
  view: AnyRect?,
  room: u8,
  workers: FewWorkers,
) {
  grid = Grid { width: 256 * size.0, height: 256 * size.1, tile_size: 256 }
  var alone = with_enough_memory(Job {
    grid,
    stack: radii.map(radius => :blur(200 * radius)),
    selection: Selection { rectangles: [grid.bounds()] },
    view: view?.rect(),
    memory_limit: memory.workers_bytes(1),
    workers: 1,
  })

  alone.memory_limit += Int(room) << 18
  expect pixels_per_worker(Job { ..alone, workers: 2 * workers }) <= pixels_per_worker(alone)
}

test "a job with room to spare keeps all of its workers" (
  radius: SmallRadius,
  workers: FewWorkers,
) {
  grid = Grid { width: 2048, height: 2048, tile_size: 256 }
  selection = Selection { rectangles: [grid.bounds()] }
  stack: List<Filter> = [:blur(200 * radius), :invert]
  var job = Job { grid, stack, selection, view: none, memory_limit: 1 << 30, workers: 2 * workers }
  expect survey(edit job) == 64 and job.workers == 2 * workers
}
