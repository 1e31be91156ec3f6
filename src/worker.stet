// Runs a job's steps on all of its workers. It reads the canvas, and writes only to a draft.
import cores
import io
import ./cancel
import ./feather
import ./filters { Shading }
import ./geometry { Rect, is_in }
import ./job { Job }
import ./outcome { Outcome }
import ./picture { Picture }
import ./netpbm { Layout }
import ./plan { Pass, Planner }
import ./report
import ./schedule { Step }
import ./workspace { Workspace }
import ./writes { writes_agree_with, writes_turn }

// `draft` starts as a copy of `canvas`, so they have the same layout.
pub data Files { layout: Layout, canvas: read io.File, draft: read io.File }

// True if the canvas has been read as the outcome's original, and the outcome is right for the job.
pub spec fn Files.lead_to(self, job: Job, outcome: Outcome) -> Bool {
  outcome.is_right(job, @layout) and io.holds(@canvas.name, outcome.original)
}

// Makes a tile of the last stage, feathers it, and writes its selected pixels to the draft.
fn finish_tile(job: Job, files: Files, workspace: Workspace, area: Rect) -> Picture {
  claim if succeeds { result.area == area }
  claim every x: Int, y: Int {
    if succeeds and is_in(area, x, y) { files.layout.has_written_pixel(x, y) }
  }

  claim every outcome: Outcome {
    if succeeds and files.lead_to(job, outcome) and workspace.follows(outcome.stages) {
      outcome.is_final(job, result) and writes_agree_with(files.draft.name, outcome.finished)
    }
  }

  var tile = files.layout.read_area(files.canvas, area)
  var filtered = workspace.make_tile(job.stack.size, area)
  feather.fade(edit filtered, tile, job)
  tile.paint(filtered, job.selection)
  prove every outcome: Outcome {
    if files.lead_to(job, outcome) and workspace.follows(outcome.stages) {
      outcome.is_final(job, tile)
    }
  }

  files.layout.write_picture(files.draft, tile)
  tile
}

// Makes a step's tiles, all at once.
fn make_tiles(job: Job, files: Files, workspace: Workspace, step: Step) -> List<Picture> {
  claim if succeeds { result.size == step.tiles.size }
  claim if succeeds {
    every i in 0..result.size { result[i].area == step.tiles[i] }
  }

  claim every x: Int, y: Int {
    if succeeds and step.makes(job.stack.size, x, y) { files.layout.has_written_pixel(x, y) }
  }

  claim every outcome: Outcome {
    if succeeds and files.lead_to(job, outcome) and workspace.follows(outcome.stages) {
      writes_agree_with(files.draft.name, outcome.finished)
        and every tile in result { outcome.has_tile(job, step.stage, tile) }
    }
  }

  tiles = cores.map(step.tiles, area => {
    cancel.check()
    if step.stage == 0 { return files.layout.read_area(files.canvas, area) }
    if step.stage < job.stack.size { return workspace.make_tile(step.stage, area) }
    finish_tile(job, files, workspace, area)
  })

  prove every i in 0..step.tiles.size {
    every x: Int, y: Int {
      if step.stage >= job.stack.size and is_in(step.tiles[i], x, y) {
        files.layout.has_written_pixel(x, y)
      }
    }
  }

  tiles
}

// True if a preview has been printed that covers this pixel.
pub spec fn is_previewed(x: Int, y: Int) -> Bool {
  any report.preview(_, tile) returned _ { is_in(tile.area, x, y) }
}

fn show(layout: Layout, tiles: [Picture]) {
  claim every x: Int, y: Int {
    if succeeds and any tile in tiles { is_in(tile.area, x, y) } { is_previewed(x, y) }
  }

  for done, tile in tiles {
    invariant every x: Int, y: Int {
      if any i in 0..done { is_in(tiles[i].area, x, y) } { is_previewed(x, y) }
    }

    report.preview(layout, tile)
  }
}

fn run_pass<E>(job: Job, files: Files, pass: Pass, on_finished: fn(Size) fails E) {
  require pass.peak_bytes <= job.memory_limit
  claim every x: Int, y: Int {
    if succeeds and pass.finishes(job, x, y) { files.layout.has_written_pixel(x, y) }
  }

  claim every outcome: Outcome {
    if succeeds and files.lead_to(job, outcome) {
      writes_agree_with(files.draft.name, outcome.finished)
    }
  }

  claim every x: Int, y: Int {
    if succeeds and pass.is_visible and pass.finishes(job, x, y) { is_previewed(x, y) }
  }

  shading = Shading { white: files.layout.white, locks_alpha: job.locks_alpha }
  var workspace = Workspace(job.grid, files.layout.depth, job.stack, shading)
  for done, step in pass.steps {
    invariant every x: Int, y: Int {
      if any i in 0..done { pass.steps[i].makes(job.stack.size, x, y) } {
        files.layout.has_written_pixel(x, y)
      }
    }

    invariant every outcome: Outcome {
      if files.lead_to(job, outcome) {
        workspace.follows(outcome.stages) and writes_agree_with(files.draft.name, outcome.finished)
      }
    }

    invariant every x: Int, y: Int {
      if pass.is_visible and any i in 0..done { pass.steps[i].makes(job.stack.size, x, y) } {
        is_previewed(x, y)
      }
    }

    tiles = make_tiles(job, files, workspace, step)
    for area in step.freed { workspace.free(step.stage - 1, area) }
    if step.stage < job.stack.size {
      for tile in take tiles { workspace.keep(step.stage, tile) }
    } else {
      if pass.is_visible { show(files.layout, tiles) }
      on_finished(tiles.size)
    }
  }
}

// Runs a job that has passed its survey, and prints its previews. `on_finished` gets the size of
// each batch of finished tiles.
pub fn run<E>(job: Job, files: Files, on_finished: fn(Size) fails E) {
  // It turns a copy of the canvas into the finished file, byte for byte.
  claim every outcome: Outcome {
    if succeeds and files.lead_to(job, outcome) {
      writes_turn(files.draft.name, outcome.original, outcome.finished)
    }
  }

  // Even if it fails, it writes to nothing but the draft.
  claim before io.File.write_at(file, _, _) { file.name == files.draft.name }

  // Every selected pixel of a visible tile gets a preview.
  claim every x: Int, y: Int {
    if succeeds and job.selects(x, y) and job.is_visible(x, y) { is_previewed(x, y) }
  }

  // Each preview has the final pixels, even if the job then fails.
  claim before report.preview(layout, tile) {
    layout == files.layout and every outcome: Outcome {
      if files.lead_to(job, outcome) { outcome.is_final(job, tile) }
    }
  }

  // No pass that finishes a tile off screen starts until all of those previews have been printed.
  claim before run_pass(_, _, pass, _) {
    (every x: Int, y: Int {
      if pass.finishes(job, x, y) { job.is_visible(x, y) }
    })
      or every x: Int, y: Int {
        if job.selects(x, y) and job.is_visible(x, y) { is_previewed(x, y) }
      }
  }

  cores.at_most(job.workers)
  var planner = Planner(job)
  while planner.next(job) is some(pass) {
    invariant planner.is_in_order(job)
    invariant every x: Int, y: Int {
      if job.selects(x, y) {
        planner.has_left(x, y) or files.layout.has_written_pixel(x, y)
      }
    }

    invariant every outcome: Outcome {
      if files.lead_to(job, outcome) { writes_agree_with(files.draft.name, outcome.finished) }
    }

    invariant every x: Int, y: Int {
      if job.selects(x, y) and job.is_visible(x, y) { planner.has_left(x, y) or is_previewed(x, y) }
    }

    run_pass(job, files, pass, on_finished)
  }
}
