// Runs a job's steps on all of its workers. It reads the canvas, and writes only to a draft.
import cores
import io
import ./cancel
import ./geometry { Rect }
import ./job { Job }
import ./memory
import ./patch { Patch }
import ./pgm { Layout }
import ./plan { Pass, TooLittleMemory }
import ./workspace { Workspace }

// `draft` starts as a copy of `canvas`, so they have the same layout.
pub data Files { layout: Layout, canvas: read io.File, draft: read io.File }

// Plans the whole job without running it, and returns how many tiles it will finish. It gives up
// workers until the job fits in its memory limit, and fails if it wouldn't fit with just one.
pub fn survey(edit job: Job) -> Int {
  loop {
    var tiles = 0, needed_bytes = 0
    plan.each_pass(job, pass => {
      tiles += pass.steps.sum(step => if step.stage == job.stack.size {
        step.tiles.size
      } else {
        0
      })

      needed_bytes = max(needed_bytes, pass.peak_bytes)
    })

    if needed_bytes <= job.memory_limit { return tiles }
    if job.workers == 1 { fail TooLittleMemory { needed_bytes } }

    excess_workers = (needed_bytes - job.memory_limit).ceil_div(memory.bytes_per_worker)
    job.workers = max(job.workers - excess_workers, 1)
  }
}

// Makes a tile of the last stage, and writes its selected pixels to the draft.
fn finish_tile(job: Job, files: Files, workspace: Workspace, area: Rect) -> Patch {
  var tile = files.layout.read_area(files.canvas, area)
  job.selection.paint(edit tile, workspace.make_tile(job.stack.size, area))
  files.layout.write_patch(files.draft, tile)
  tile
}

fn run_pass<E>(job: Job, files: Files, pass: Pass, on_finished: fn([Patch], Bool) fails E) {
  require pass.peak_bytes <= job.memory_limit

  var workspace = Workspace(job.grid, job.stack, files.layout.white)
  for step in pass.steps {
    tiles = cores.map(step.tiles, area => {
      cancel.check()
      if step.stage == 0 { return files.layout.read_area(files.canvas, area) }
      if step.stage < job.stack.size { return workspace.make_tile(step.stage, area) }
      finish_tile(job, files, workspace, area)
    })

    for area in step.freed { workspace.free(step.stage - 1, area) }
    if step.stage < job.stack.size {
      for tile in take tiles { workspace.keep(step.stage, tile) }
    } else {
      on_finished(tiles, pass.is_visible)
    }
  }
}

// Runs a job that has passed its survey. `on_finished` gets each batch of finished tiles, and
// whether they're visible.
pub fn run<E>(job: Job, files: Files, on_finished: fn([Patch], Bool) fails E) {
  cores.at_most(job.workers)
  plan.each_pass(job, pass => run_pass(job, files, pass, on_finished))
}
