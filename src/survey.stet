// Chooses a job's tile size and workers, by planning it without running it.
import ./estimate { Estimate }
import ./geometry { Length }
import ./job { Job, Workers }
import ./memory
import ./plan { TooLittleMemory }

// Gives up workers until the job fits in its memory limit, and fails if it wouldn't with just one.
fn fit(edit job: Job) -> Estimate {
  claim identical(job, Job { ..old job, workers: job.workers }) and job.workers <= old job.workers

  while plan.larger_limit_for(job) is some(needed_bytes) {
    if job.workers == 1 { fail TooLittleMemory { needed_bytes } }

    excess_workers = (needed_bytes - job.memory_limit).ceil_div(memory.bytes_per_worker)
    job.workers = max(job.workers - excess_workers, 1)
  }

  Estimate(job)
}

// Leaves the job with the workers that fit, or with fewer if they'd be quicker: the room that they
// free can save many passes, each of which would work out its borders again.
fn choose_workers(edit job: Job) -> Estimate {
  claim identical(job, Job { ..old job, workers: job.workers }) and job.workers <= old job.workers

  var best = fit(edit job), best_workers = job.workers
  while job.workers > 1 and best.least_work / (job.workers / 2) < best.time {
    job.workers /= 2
    other = Estimate(job)
    if other.time < best.time and other.peak_bytes <= job.memory_limit {
      (best, best_workers) = (other, job.workers)
    }
  }

  job.workers = best_workers
  best
}

data Choice { tile_size: Length, workers: Workers, needs: Estimate }

// Plans the whole job without running it, and returns how many tiles it will finish. It leaves the
// job with the tile size and the workers that should be quickest.
pub fn choose(edit job: Job) -> Int {
  claim identical(job, Job { ..old job, grid: job.grid, workers: job.workers })
  claim job.grid.bounds() == old job.grid.bounds() and job.workers <= old job.workers
  claim job.grid == old job.grid or job.larger_tile_sizes.has(job.grid.tile_size)

  allowed_workers = job.workers
  var best: Choice? = none, figures = List<Int>()
  for tile_size in job.larger_tile_sizes + [job.grid.tile_size] {
    (job.grid.tile_size, job.workers) = (tile_size, allowed_workers)
    needs = choose_workers(edit job) catch TooLittleMemory(e) {
      figures.push(e.needed_bytes)
      continue
    }

    // Just planning a smaller size can take longer than running this one.
    if best is some(larger) and larger.needs.time < needs.time { break }
    best = Choice { tile_size, workers: job.workers, needs }
  }

  chosen = best
    else fail TooLittleMemory { needed_bytes: figures.min() else panic("a size was refused") }
  (job.grid.tile_size, job.workers) = (chosen.tile_size, chosen.workers)
  chosen.needs.tiles
}
