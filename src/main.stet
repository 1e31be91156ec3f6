// tilejob: applies a stack of filters to a canvas, tile by tile, as one change.
import cli
import io
import sockets
import tasks
import ./canvas { Canvas }
import ./history
import ./job { Job, Stack }
import ./outcome { Outcome }
import ./netpbm
import ./plan
import ./report
import ./request { Options }
import ./survey
import ./worker

// Filters a PGM, PPM or PAM canvas tile by tile, within a memory limit. The filters are
// blur:RADIUS, sharpen:RADIUS[:PERCENT], threshold:LEVEL and invert.
type Command =
  | apply(canvas: cli.File, filters: Stack, Options)  // run the filters in order, as one change
  // show the tiles and memory that apply would use
  | plan(canvas: cli.File, filters: Stack, Options)
  | undo(canvas: cli.File)  // take back the latest change

Command is cli.Cli

// After a signal, a run that's held up by its disk or its reader has this long before it's killed.
const grace_period = 1m

const exit_unchanged: u8 = 1
const exit_changed_with_warning: u8 = 3

// No file that already exists is written in place. Writes need an open file, and the only ones that
// can be written are those that `create_new` has just made.
//
// Nor is a file made, renamed or removed by its path, which may have come to lead somewhere else.
// That's only done in a folder that's held open. Just the work folder itself is made by its path.
claim never uses files except [
  files.read,
  canvas.check_replaceable,
  io.make_folders,
  io.File.write_at,
  io.File.sync,
  io.File.close,
  io.Folder.open_to_edit,
  io.Folder.create_new,
  io.Folder.lock,
  io.Folder.remove,
  io.Folder.rename,
  io.Folder.rename_new,
  io.Folder.sync,
]

// Files that are left behind do no harm, and the next run removes them.
fn clean_up(remove: fn() fails io.Error) {
  tasks.uncanceled(forever, remove) catch e { Log.line("tilejob: couldn't clean up: {e}") }
}

fn discard_work(opened: Canvas) {
  clean_up(() => opened.discard_draft())
  clean_up(() => history.discard_unfinished(opened))
}

spec fn is_new_draft(file: io.File) -> Bool {
  any Canvas.new_draft(_) returned draft { draft.name == file.name }
}

// `tiles` is how many the job will finish.
fn filter_canvas(opened: Canvas, job: Job, tiles: Int) {
  proved require job.grid.bounds() == opened.layout.bounds()

  // The workers read this canvas, and write to a new copy of it, which is the one that's put in its
  // place.
  claim before worker.run(given, files, _) {
    identical(given, job)
      and files.layout == opened.layout
      and files.canvas.name == opened.file.name
      and is_new_draft(files.draft)
  }

  claim before history.add(_, draft, _) { is_new_draft(draft) }
  claim before Canvas.replace(_, draft) { is_new_draft(draft) }
  claim Canvas.new_draft.calls.size <= 1

  // The undo record's area has every byte that the job changes.
  claim before history.add(_, _, area) {
    every outcome: Outcome {
      if outcome.is_right(job, opened.layout) {
        history.differ_only_in(outcome.original, outcome.finished, opened.layout, area)
      }
    }
  }

  var progress = report.Progress { total: tiles }
  draft = opened.new_draft()
  files = worker.Files { layout: opened.layout, canvas: opened.file, draft }
  worker.run(job, files, finished => progress.add_finished(finished))

  record = history.add(opened, draft, job.selected_area())
  opened.replace(draft) catch e {
    clean_up(() => history.remove(opened, record))
    fail e
  }
}

fn apply(file: cli.File, take stack: Stack, options: Options) -> u8 {
  // A job that fails or is canceled hasn't replaced the canvas, and any other has, once.
  claim if fails { io.Folder.rename never returned _ }
  claim if succeeds { io.Folder.rename returned _ and result != exit_unchanged }
  claim io.Folder.rename.calls.size <= 1

  // The canvas is replaced only after every pass has run and the undo record is saved.
  claim before io.Folder.rename(_, _, _, _, _) { worker.run returned _ and history.add returned _ }

  // No work starts until the whole job has passed its survey.
  claim before Canvas.new_draft(_) { survey.choose returned _ }

  opened = canvas.open(file)
  var job = options.job(stack, opened.layout)
  tiles = survey.choose(edit job, options.tile, options.workers)
  filter_canvas(opened, job, tiles) catch e {
    discard_work(opened)
    fail e
  }

  after_change(() => {
    opened.make_durable()
    io.write_stdout("applied\n")
  })
}

// Returns the number of the record that it used.
fn restore_canvas(opened: Canvas) -> Int {
  (draft, record) = history.draft_before_latest(opened)
  opened.replace(draft)
  record
}

fn undo(file: cli.File) -> u8 {
  claim if fails { io.Folder.rename never returned _ }
  claim if succeeds { io.Folder.rename returned _ and result != exit_unchanged }

  // The canvas is replaced by the draft whose checksum was right.
  claim before Canvas.replace(_, draft) {
    any history.draft_before_latest(_) returned made { made.0.name == draft.name }
  }

  // Once that's made, only its own record is removed, and only after the old canvas is on the disk.
  claim before history.remove(_, number) {
    not history.draft_before_latest returned _
      or (io.Folder.rename returned _
        and Canvas.make_durable returned _
        and any history.draft_before_latest(_) returned made { made.1 == number })
  }

  opened = canvas.open(file)
  record = restore_canvas(opened) catch e {
    discard_work(opened)
    fail e
  }

  after_change(() => {
    opened.make_durable()
    history.remove(opened, record)
    io.write_stdout("undone\n")
  })
}

// Runs what follows a change, and returns the exit code. It's too late to cancel, and nothing that
// goes wrong may look like a failed job, since that tells a caller that the canvas is unchanged.
fn after_change(finish: fn() fails io.Error) -> u8 {
  tasks.uncanceled(forever, finish) catch e {
    return io.report(exit_changed_with_warning, "tilejob: the canvas was changed, but then: {e}")
  }

  0
}

fn show_plan(path: Path, take stack: Stack, options: Options) -> u8 {
  claim never uses files except [files.read]

  var job = options.job(stack, netpbm.read_layout(io.open(path)))
  _ = survey.choose(edit job, options.tile, options.workers)
  plan.each_pass(job, pass => report.planned_pass(job, pass))
  0
}

fn run(take command: Command) -> u8 {
  match take command {
    :apply(file, stack, options) => apply(file, stack, options)
    :plan(file, stack, options) => show_plan(file.path(), stack, options)
    :undo(file) => undo(file)
  }
}

fn main() -> u8 {
  claim if result == exit_unchanged { io.Folder.rename never returned _ }

  command = cli.read<Command>("tilejob") catch e { return cli.report(e) }
  (exit_code, received) = sockets.until_signal([:int, :term, :hup], grace_period, () => {
    run(command) catch e {
      if tasks.is_canceled() {
        io.report(exit_unchanged, "tilejob: canceled, and the canvas is unchanged")
      } else {
        io.report(exit_unchanged, "tilejob: {e}")
      }
    }
  })

  // Shells expect a canceled program to end by its signal. One that came too late is ignored.
  if exit_code == exit_unchanged and received is some(signal) { Signals.exit_with_signal(signal) }
  exit_code
}
