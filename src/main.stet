// tilejob: applies a stack of filters to a canvas, tile by tile, as one change.
import cli
import io
import ./canvas { Canvas }
import ./job { Job, Stack }
import ./request { Options }
import ./worker

// Filters a PGM canvas tile by tile, within a memory limit. The filters are blur:RADIUS,
// sharpen:RADIUS[:PERCENT], threshold:LEVEL and invert.
type Command =
  | apply(canvas: cli.File, filters: Stack, Options)  // run the filters in order, as one change

Command is cli.Cli

const exit_unchanged: u8 = 1
const exit_changed_with_warning: u8 = 3

fn filter_canvas(path: Path, opened: Canvas, job: Job) {
  draft = opened.new_draft(path)
  worker.run(job, worker.Files { layout: opened.layout, canvas: opened.file, draft })
  opened.replace(path, draft)
}

// If this fails, the canvas is unchanged.
fn apply(path: Path, take stack: Stack, options: Options) -> u8 {
  opened = canvas.open(path)
  job = options.job(stack, opened.layout)
  _ = worker.survey(job)
  filter_canvas(path, opened, job) catch e {
    canvas.discard_draft(path) catch left { Log.line("tilejob: couldn't clean up: {left}") }
    fail e
  }

  confirm(path, "applied")
}

// Reports a change that has been made. Nothing that goes wrong now can be called a failure.
fn confirm(path: Path, outcome: Str) -> u8 {
  {
    canvas.make_durable(path)
    io.write_stdout("{outcome}\n")
  } catch e {
    return io.report(exit_changed_with_warning, "tilejob: the canvas was changed, but then: {e}")
  }

  0
}

fn run(take command: Command) -> u8 {
  match take command {
    :apply(file, stack, options) => apply(file.path(), stack, options)
  }
}

fn main() -> u8 {
  command = cli.read<Command>("tilejob") catch e { return cli.report(e) }
  run(command) catch e { io.report(exit_unchanged, "tilejob: {e}") }
}
