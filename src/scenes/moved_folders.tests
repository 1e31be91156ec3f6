// Runs whose canvas or records are moved from under them.
import file_details
import io
import sim
import server/scenarios { read_file_bytes, run_command, start_command, wait, write_file }
import ../main { files_in, with_empty_disk, work_files }
import ../model { Image, noise }

// Ways to take a folder from under a run on current/canvas, where `current` is a link to `art`. The
// columns say where its canvas and its records then are.
table Move        | canvas: Str      | records: Str {
  trash_records   | "art/canvas"     | "trash"
  replace_records | "art/canvas"     | "trash"
  replace_folder  | "art.old/canvas" | "art.old/canvas.tilejob"
  relink_folder   | "art/canvas"     | "art/canvas.tilejob"
}

fn copy_folder(from: Str, to: Str) {
  for (name, contents) in files_in(from) {
    if contents is some(bytes) { write_file("{to}/{name}", bytes) }
  }
}

fn Move.make(self) {
  match self {
    :trash_records | :replace_records => {
      io.rename("art/canvas.tilejob", "trash")
      if self is :replace_records { copy_folder("trash", "art/canvas.tilejob") }
    }
    :replace_folder => {
      io.rename("art", "art.old")
      copy_folder("art.old", "art")
    }
    :relink_folder => {
      copy_folder("art", "other")
      io.remove("current")
      file_details.make_symlink("other", "current")
    }
  }
}

// Starts again, with a canvas that has one change to undo.
fn set_up_folders(original: Image) {
  for name in io.list_names(".") { io.remove_tree("./{name}") }
  write_file("art/canvas", original.file())
  file_details.make_symlink("art", "current")
  expect run_command("apply current/canvas invert").exit_code == 0
}

// How many file operations a run's last look at its folders takes, with the rename that follows.
const last_moment = 5

test "a run whose folder is taken away at any moment fails, and touches no other run's files"
    with scenarios {
  set_time_limit(120s)
  original = noise(3, 2, 255)
  inverted = original.filtered([:invert])
  move = each(Move.all)
  (command, target) = each(
    ("apply current/canvas blur:1", inverted.filtered([:blur(1)])),
    ("undo current/canvas", original),
  )

  with_empty_disk(() => {
    var unnoticed = 0
    for operation in 1..1000 {
      set_up_folders(original)
      records = files_in("art/canvas.tilejob")

      // These stand for another run's work. They're good records, so they give no reason to stop.
      record = records[0].1 else panic("no record")
      others = work_files.sorted().map(name => (name, records[0].1))
      (result, paused) = sim.pause_at_file_operation(
        operation,
        1m,
        () => run_command(command),
        _ => {
          // Until it has changed something, it might as well have started after the move.
          if files_in("art/canvas.tilejob") == records { return none }
          move.make()
          io.make_folders("current/canvas.tilejob")
          for name in work_files { io.save("current/canvas.tilejob/{name}", record) }
          read_file_bytes(move.canvas)
        },
      )

      at_move = paused else return
      canvas = at_move else continue
      expect files_in("current/canvas.tilejob") == others
      if move is :replace_folder | :relink_folder { expect io.read("current/canvas") == canvas }

      if result.exit_code == 0 {
        if canvas != target.file() { unnoticed += 1 }
        expect read_file_bytes(move.canvas) == target.file() and unnoticed <= last_moment
      } else {
        expect result.exit_code == 1 and unnoticed == 0
        expect read_file_bytes(move.canvas) == inverted.file() and files_in(move.records) == records
      }
    }

    panic("the run never finished")
  })
}

test "a run that's waiting for its turn fails if its folder is taken away" with scenarios {
  (move, command) = (each(Move.all), each("apply current/canvas blur:1", "undo current/canvas"))
  with_empty_disk(() => {
    set_up_folders(noise(3, 2, 255))
    lock = io.lock("art/canvas.tilejob/")
    process = start_command(command)
    wait(1s)
    move.make()
    moved = files_in(".")
    _ = take lock
    expect process.wait_for_exit(1m) == 1 and files_in(".") == moved
    expect process.stderr()
      == "tilejob: the canvas's folder or its .tilejob was moved or replaced during this run\n"
  })
}
