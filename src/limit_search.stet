// Finds the limit that a job's hardest tile needs, without planning every tile.
part of plan

// A job that won't fit plans this many steps, in a fraction of a second, and then settles for an
// overestimate. A step takes about as long as a look at this many rectangles.
const steps_for_exact_figure = 500_000
const rectangles_per_step = 256

// `needed` is enough for every tile outside the pending areas, and is at least the job's limit. The
// last of those areas is the next.
data Search { pending: List<Rect>, needed: Int, steps_left: Int = steps_for_exact_figure }

// Returns none if each of the job's tiles fits in its limit, and otherwise a limit that they all
// fit in.
pub fn larger_limit_for(job: Job) -> Int? {
  var search = Search { pending: [job.grid.bounds()], needed: job.memory_limit }
  while search.pending.pop() is some(area) {
    search.look_in(job, area)

    // Until a tile is known not to fit, an overestimate could refuse a job that fits.
    if search.needed > job.memory_limit and search.is_out_of_steps(job) {
      return search.overestimate(job)
    }
  }

  if search.needed > job.memory_limit { search.needed } else { none }
}

// Plans an area that's a single tile, and divides any other, unless its size shows that it can't
// change the answer.
fn Search.look_in(edit self, job: Job, whole: Rect) {
  cancel.check()
  @steps_left -= steps_per_look(job)
  area = job.selection.bounds_in(whole) else return
  if memory.enough_for_any_tile(job, job.workers, area) <= @needed { return }

  if halves(job.grid, area) is some((first, second)) {
    @pending.append(hardest_last(job, [first, second]))
  } else {
    pass = pass_for_one_tile(job, Region { area, is_visible: false })
    @needed = max(@needed, pass.peak_bytes)
    @steps_left -= pass.steps.size
  }
}

fn hardest_last(job: Job, areas: [Rect]) -> List<Rect> {
  areas.sorted_by(area => {
    (memory.enough_for_any_tile(job, job.workers, area), -distance_from_middle(job.grid, area))
  })
}

// Tiles near the middle of the canvas have the most of their borders.
fn distance_from_middle(grid: Grid, area: Rect) -> Int {
  (area.left + area.right - grid.width).abs() + (area.top + area.bottom - grid.height).abs()
}

fn steps_per_look(job: Job) -> Int { 1 + job.selection.rectangles.size / rectangles_per_step }

fn Search.is_out_of_steps(self, job: Job) -> Bool { @steps_left <= steps_per_look(job) }

// Returns a limit that's enough for the pending areas too, going by their sizes alone.
fn Search.overestimate(self, job: Job) -> Int {
  var enough = @needed
  for whole in @pending {
    cancel.check()
    area = job.selection.bounds_in(whole) else continue
    enough = max(enough, memory.enough_for_any_tile(job, job.workers, area))
  }

  enough
}
