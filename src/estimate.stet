// What a whole job will take, worked out from its plan. Work and time are both in pixels read.
import ./cancel
import ./geometry { Rect }
import ./job { Job }
import ./plan
import ./schedule { Step, window_of }

// `tiles` is how many the job will finish. No plan could do that with less than `least_work`.
pub data Estimate { tiles: Int = 0, peak_bytes: Int = 0, time: Int = 0, least_work: Int = 0 }

fn work_for(job: Job, stage: Size, tile: Rect) -> Int {
  if stage == 0 { tile.size() } else { window_of(job.grid, job.stack[stage - 1], tile).size() }
}

// The workers share a step's tiles, but can't share one tile.
fn time_for(job: Job, step: Step) -> Int {
  works = step.tiles.map(tile => work_for(job, step.stage, tile))
  max(works.sum().ceil_div(job.workers), works.max() else panic("a step has a tile"))
}

pub fn Estimate.new(job: Job) -> Estimate {
  var total = Estimate {}
  plan.each_pass(job, pass => {
    total.peak_bytes = max(total.peak_bytes, pass.peak_bytes)
    for step in pass.steps {
      cancel.check()
      total.time += time_for(job, step)
      if step.stage < job.stack.size { continue }

      // Every stage has to make at least the finished tiles.
      total.tiles += step.tiles.size
      for stage in 0..=job.stack.size {
        total.least_work += step.tiles.sum(tile => work_for(job, stage, tile))
      }
    }
  })

  total
}
