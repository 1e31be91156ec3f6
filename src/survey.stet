// Chooses a job's tile size and workers, by planning it without running it.
import cores
import ./estimate { Estimate }
import ./geometry { Length }
import ./job { Job, Stack, Workers }
import ./memory
import ./plan { TooLittleMemory }

const usual_tile_size = 256

// The sizes that a job may choose among, from the largest down.
type TileSizes = List<Length> where it.size > 0

fn tile_sizes(stack: Stack, given_size: Length?) -> TileSizes {
  if given_size is some(size) { return [size] }

  // A tile reads the whole of its border, so a wide border is better shared by more pixels.
  is_wide = stack.any(filter => filter.border() > usual_tile_size)
  if is_wide { [2000, 1000, 500, usual_tile_size] } else { [usual_tile_size] }
}

// A job has this size until its survey. It's one of those to choose among, so a limit that's enough
// for it is enough for the job.
pub fn smallest_tile_size(stack: Stack, given_size: Length?) -> Length {
  tile_sizes(stack, given_size).last() else panic("there's always a size")
}

// Returns how many workers the limit has room for. They may take half of what the request leaves,
// since tiles that are short of memory cost more time than fewer workers do.
fn room_for_workers(job: Job) -> Int {
  max((job.memory_limit - memory.request_bytes(job)) / 2 / memory.bytes_per_worker, 1)
}

// Gives the job the tile size and the workers that should be quickest, within what the caller gave,
// and returns how many tiles it will finish. Fails if none of them fit in its memory limit.
pub fn choose(edit job: Job, given_size: Length?, given_workers: Workers?) -> Int {
  claim identical(job, Job { ..old job, grid: job.grid, workers: job.workers })
  claim job.grid.bounds() == old job.grid.bounds()
  claim if given_size is some(size) { job.grid.tile_size == size }
  claim if given_workers is some(most) { job.workers <= most }

  wanted_workers = min(given_workers else cores.count(), cores.count())
  job.workers = min(wanted_workers, room_for_workers(job))
  choose_tile_size(edit job, tile_sizes(job.stack, given_size)).tiles
}

data Choice { tile_size: Length, workers: Workers, needs: Estimate }

// Leaves the job with the quickest of these sizes, and as many of its workers as suit that one.
fn choose_tile_size(edit job: Job, sizes: TileSizes) -> Estimate {
  claim identical(job, Job { ..old job, grid: job.grid, workers: job.workers })
  claim job.grid.bounds() == old job.grid.bounds() and job.workers <= old job.workers
  claim sizes.has(job.grid.tile_size)

  allowed_workers = job.workers
  var best: Choice? = none, figures = List<Int>()
  for tile_size in sizes {
    (job.grid.tile_size, job.workers) = (tile_size, allowed_workers)
    needs = choose_workers(edit job) catch TooLittleMemory(e) {
      figures.push(e.needed_bytes)
      continue
    }

    // Just planning a smaller size can take longer than running this one.
    if best is some(larger) and larger.needs.time < needs.time { break }
    best = Choice { tile_size, workers: job.workers, needs }
  }

  chosen = best
    else fail TooLittleMemory { needed_bytes: figures.min() else panic("a size was refused") }
  (job.grid.tile_size, job.workers) = (chosen.tile_size, chosen.workers)
  chosen.needs
}

// Leaves the job with the workers that fit, or with fewer if they'd be quicker: the room that they
// free can save many passes, each of which would work out its borders again.
fn choose_workers(edit job: Job) -> Estimate {
  claim identical(job, Job { ..old job, workers: job.workers }) and job.workers <= old job.workers

  var best = fit(edit job), best_workers = job.workers
  while job.workers > 1 and best.least_work / (job.workers / 2) < best.time {
    job.workers /= 2
    other = Estimate(job)
    if other.time < best.time and other.peak_bytes <= job.memory_limit {
      (best, best_workers) = (other, job.workers)
    }
  }

  job.workers = best_workers
  best
}

// Gives up workers until the job fits in its memory limit, and fails if it wouldn't with just one.
fn fit(edit job: Job) -> Estimate {
  claim identical(job, Job { ..old job, workers: job.workers }) and job.workers <= old job.workers

  while plan.larger_limit_for(job) is some(needed_bytes) {
    if job.workers == 1 { fail TooLittleMemory { needed_bytes } }

    excess_workers = (needed_bytes - job.memory_limit).ceil_div(memory.bytes_per_worker)
    job.workers = max(job.workers - excess_workers, 1)
  }

  Estimate(job)
}
