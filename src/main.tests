// These tests run the real main on a simulated machine. This file has the plainest jobs, and the
// helpers that it shares with scenes/, which has a file for each other subject.
import codec
import file_details
import sim
import system
import unix
import unix { FileControl }
import server/scenarios {
  CommandResult, becomes_true, check_all_or_nothing, check_concurrent, main_host, read_file_bytes,
  run_command, set_disk_fault, start_command, wait, write_file,
}
import ./model { AnyImage, AnyStack, Image, Kind, Side, noise }

pub fn with_empty_disk(scene: fn()) { scenarios.run(main, autostart: false, scene) }

// The file is called just "canvas", since it may be in any format.
pub fn with_canvas(image: Image, scene: fn()) {
  with_empty_disk(() => {
    write_file("canvas", image.file())
    scene()
  })
}

// Starts with a canvas that has one change to undo.
pub fn with_history(scene: fn()) {
  with_canvas(noise(3, 2, 255), () => {
    expect run_command("apply canvas invert").exit_code == 0
    scene()
  })
}

pub fn canvas_is(image: Image) -> Bool { read_file_bytes("canvas") == image.file() }

// Returns the name of everything below a folder, with its contents if it's a file. It reads even a
// file that the program may not.
pub fn files_in(folder: Str) -> List<(Text, List<u8>?)> {
  io.walk(system.any_path(folder), _ => true).map(entry => {
    contents = if entry.stat.kind is :file {
      read_file_bytes(io.real_path(entry.path))
    } else {
      none
    }

    expect (contents is not none) == (entry.stat.kind is :file)
    (entry.name, contents)
  })
}

pub fn refused(message: Str) -> CommandResult {
  CommandResult { exit_code: 1, stderr: "tilejob: {message}\n" }
}

// The preview of a tile that ends as this image, and has its top left corner at x, y.
pub fn preview_line(tile: Image, x: Int = 0, y: Int = 0) -> Text {
  "preview {x},{y},{tile.width()},{tile.rows.size} {codec.base64(tile.file())}"
}

// What a job prints if that's its only tile.
pub fn previewed(tile: Image, x: Int = 0, y: Int = 0) -> CommandResult {
  CommandResult { stdout: "{preview_line(tile, x, y)}\nprogress 100%\napplied\n" }
}

// Changes to try after `with_history`.
pub table Change | command: Str {
  blur           | "apply canvas blur:1 --tile 2"
  threshold      | "apply canvas threshold:128"
  undo           | "undo canvas"
}

// What a change after `with_history` may leave in the work folder, if it crashes.
pub const work_files: List<Text> = ["draft", "unfinished-undo", "undo-1", "undo-2"]

test "filters run in order, and only the selection changes" with scenarios {
  with_canvas(Image { rows: [[0, 0, 90, 0, 0]], white: 100 }, () => {
    expect run_command("apply canvas blur:1 invert --select 2,0,9,9 --tile 2")
      == CommandResult { stdout: "progress 100%\napplied\n" }
    expect canvas_is(Image { rows: [[0, 0, 70, 70, 100]], white: 100 })
  })
}

test "the canvas matches the whole image filtered in one pass" (
  sample: AnyImage,
  any_stack: AnyStack,
  tile_size: Side,
) with scenarios {
  stack = any_stack.map(filter => filter.filter())
  with_canvas(sample.image(), () => {
    words = stack.map(filter => filter.text()).join(" ")
    expect run_command("apply canvas {words} --tile {tile_size}").exit_code == 0
    expect canvas_is(sample.image().filtered(stack))
  })
}

test "a canvas's format is known by its contents, whatever its name" with scenarios {
  (image, name) = (noise(2, 1, 255, kind: each(Kind.all)), each("c.pgm", "c.ppm", "c.pam"))
  with_empty_disk(() => {
    write_file(name, image.file())
    expect run_command("apply {name} invert").exit_code == 0
    expect read_file_bytes(name) == image.filtered([:invert]).file()
    expect read_file_bytes("{name}.tilejob/undo-1") is not none
  })
}

test "the header and anything after the pixels are kept" with scenarios {
  with_empty_disk(() => {
    write_file("canvas", "P5 # mine\n2 1 130\nABtail")
    expect run_command("apply canvas invert").exit_code == 0
    expect read_file_bytes("canvas") == "P5 # mine\n2 1 130\nA@tail".bytes
  })
}

test "a PAM of another tuple type is refused" with scenarios {
  with_empty_disk(() => {
    write_file("canvas", "P7\nWIDTH 1\nHEIGHT 1\nDEPTH 4\nMAXVAL 255\nTUPLTYPE CMYK\nENDHDR\nabcd")
    allowed = "GRAYSCALE, GRAYSCALE_ALPHA, RGB or RGB_ALPHA"
    expect run_command(each("apply canvas invert", "plan canvas invert", "undo canvas"))
      == refused("\"canvas\": TUPLTYPE must be {allowed}, and not CMYK")
  })
}

test "a color canvas keeps its header and anything after the pixels" with scenarios {
  header = each(
    "P6 # mine\n1 1 130\n",
    "P7\n# mine\nMAXVAL 130\n\nTUPLTYPE RGB\nDEPTH 3\nWIDTH 1\nHEIGHT 1\nENDHDR\n",
  )

  with_empty_disk(() => {
    write_file("canvas", "{header}ABCtail")
    expect run_command("apply canvas invert").exit_code == 0
    expect read_file_bytes("canvas") == "{header}A@?tail".bytes
  })
}

test "a job that can't run is refused, and says why" with scenarios {
  image = noise(40, 40, 255)
  with_canvas(image, () => {
    write_file("text", "hello")
    expect run_command("apply none invert") == refused("\"none\": no such file or folder")
    expect run_command("apply text invert")
      == refused("\"text\": not a binary PGM file (P5), PPM file (P6) or PAM file (P7)")
    expect run_command("apply . invert")
      == refused("the canvas has to be a regular file, and not a link")
    expect run_command("apply canvas invert --select 40,0,5,5")
      == refused("no pixel of the canvas is selected")
    for words in ["", "blur", "invert --tile 0", "invert --memory lots", "invert --select 1,2"] {
      expect run_command("apply canvas {words}").exit_code == 2
    }

    expect canvas_is(image)
  })
}

test "a bad pixel in the last tile leaves the canvas as it was" with scenarios {
  var image = noise(9, 9, 100)
  image.rows[8][8] = 101
  with_canvas(image, () => {
    result = run_command("apply canvas blur:1 --tile 1")
    expect result.exit_code == 1
    expect result.stderr == "tilejob: \"canvas\": a pixel is above the file's maximum value\n"
    expect canvas_is(image) and read_file_bytes("canvas.tilejob/draft") is none
  })
}

// Putting the earlier file back leaves just what a crash before the rename does.
test "undo gets past a crash's record that the next job couldn't read" with scenarios {
  original = noise(3, 2, 255)
  with_history(() => {
    expect run_command(Change.blur.command).exit_code == 0
    write_file("canvas", original.filtered([:invert]).file())
    file_details.chmod("canvas.tilejob/undo-2", 0)
    expect run_command(Change.threshold.command).exit_code == 0
    write_file("canvas", original.filtered([:invert]).file())
    file_details.chmod("canvas.tilejob/undo-2", 0o644)

    expect run_command("undo canvas").exit_code == 0 and canvas_is(original)
  })
}

test "a draft that another run left is no part of the next job" with scenarios {
  image = Image { rows: [[10, 20, 30, 40], [50, 60, 70, 80]], white: 100 }
  with_empty_disk(() => {
    write_file("art/canvas", image.file())
    write_file("art/canvas.tilejob/draft", "P5\n4 2\n100\ndddd2<FP")
    expect run_command("apply art/canvas invert --select 1,0,2,1")
      == CommandResult { stdout: "progress 100%\napplied\n" }
    changed = Image { rows: [[10, 80, 70, 40], [50, 60, 70, 80]], white: 100 }
    expect run_command("apply art/canvas blur:0 --view 0,0,4,2") == previewed(changed)
    expect run_command("undo art/canvas") == CommandResult { stdout: "undone\n" }
  })
}

test "a kill, a power cut or a failing disk leaves the old canvas or the new" with scenarios {
  command = each(Change.blur, Change.undo).command
  with_history(() => {
    check_all_or_nothing(command, ignored_files: work_files.map(name => "canvas.tilejob/{name}"))
  })
}

test "whatever fails, the exit code tells what happened, and undo still works" with scenarios {
  original = noise(3, 2, 255)
  inverted = original.filtered([:invert])
  (change, target) = each((Change.blur, inverted.filtered([:blur(1)])), (Change.undo, original))
  with_history(() => {
    var exit_code = 0
    simulate(() => { exit_code = run_command(change.command).exit_code })
    match exit_code {
      0 => expect canvas_is(target)
      1 | 143 => expect canvas_is(inverted)
      3 | 137 => expect canvas_is(target) or canvas_is(inverted)
      else => panic("exit code {exit_code}")
    }

    if change is :blur and canvas_is(target) { expect run_command("undo canvas").exit_code == 0 }
    if not canvas_is(original) {
      expect canvas_is(inverted) and run_command("undo canvas").exit_code == 0
    }

    expect canvas_is(original)
    expect run_command("undo canvas") == refused("there's nothing to undo")
  })
}

// Every sync takes a second, so the signal comes during each of them in turn.
test "a signal cancels a change without a trace, or comes too late to matter" with scenarios {
  (signal, signal_code) = each((unix.SignalKind.int, 130), (unix.SignalKind.term, 143))
  original = noise(3, 2, 255)
  inverted = original.filtered([:invert])
  (change, target) = each((Change.blur, inverted.filtered([:blur(1)])), (Change.undo, original))
  with_history(() => {
    before = files_in("canvas.tilejob")
    set_disk_fault(:slow(1s))
    for seconds in 0..20 {
      process = start_command(change.command)
      wait(1s * seconds + 500ms)
      process.signal(signal)
      exit_code = process.wait_for_exit(1m)
      if exit_code == 0 {
        expect seconds >= 2 and canvas_is(target) and process.stderr() == ""
        return
      }

      expect exit_code == signal_code
      expect process.stderr() == "tilejob: canceled, and the canvas is unchanged\n"
      expect canvas_is(inverted) and files_in("canvas.tilejob") == before
    }

    panic("the change never finished")
  })
}

test "a job doesn't overwrite what another program saves meanwhile" with scenarios {
  edited = noise(3, 2, 255, seed: 7)
  with_history(() => {
    before = files_in("canvas.tilejob")
    set_disk_fault(:slow(1s))
    process = start_command(Change.blur.command)
    expect becomes_true(1m, () => process.stdout().contains("progress 100%"))
    write_file("canvas", edited.file())

    expect process.wait_for_exit(1m) == 1
    expect process.stderr()
      == "tilejob: another program changed the canvas while this one was running\n"
    expect canvas_is(edited) and files_in("canvas.tilejob") == before
  })
}

fn has_draft() -> Bool { read_file_bytes("canvas.tilejob/draft") is not none }

// Calls `meddle` during each sync in turn, from the making of a run's draft until its rename. Each
// of those runs has to fail, and to leave the canvas and its history as `meddle` left them.
fn expect_runs_give_way(change: Change, meddle: fn(), put_back: fn()) {
  with_history(() => {
    (canvas, history) = (read_file_bytes("canvas"), files_in("canvas.tilejob"))
    set_disk_fault(:slow(1s))
    for seconds in 0..20 {
      process = start_command(change.command)
      expect becomes_true(1m, has_draft)
      wait(1s * seconds)
      if read_file_bytes("canvas") != canvas {
        expect seconds > 0 and process.wait_for_exit(1m) == 0
        return
      }

      meddle()
      meddled = read_file_bytes("canvas")
      expect process.wait_for_exit(1m) == 1
      expect process.stderr()
        == "tilejob: another program changed the canvas while this one was running\n"
      expect read_file_bytes("canvas") == meddled and files_in("canvas.tilejob") == history
      put_back()
    }

    panic("the change never finished")
  })
}

// Like a write through a mapping, this leaves the file's size and times as they were.
fn flip_bit(position: u8, bit: u8) {
  main_host().edit_disk(disk => {
    edit contents = disk.files.get("canvas") else panic("no canvas")
    contents[position % contents.size] ^= u8(1) << (bit % 8)
  })
}

test "no run overwrites another program's edit, however quiet" (position: u8, bit: u8)
    with scenarios {
  change = each(Change.blur, Change.undo)
  expect_runs_give_way(change, () => flip_bit(position, bit), () => flip_bit(position, bit))
}

fn set_access(mode: Int, user: Int, group: Int) {
  file_details.chown("canvas", user, group)
  file_details.chmod("canvas", mode)
}

test "no run takes back a change to who may use the canvas" with scenarios {
  change = each(Change.blur, Change.undo)
  (mode, user, group) =
    each((0o600, 0, 0), (0o444, 0, 0), (0o664, 0, 0), (0o644, 7, 0), (0o644, 0, 7))
  expect_runs_give_way(change, () => set_access(mode, user, group), () => set_access(0o644, 0, 0))
}

// Linux keeps an access list as an attribute, and changing one needn't change the mode.
test "no run drops an attribute that the canvas is given meanwhile" with scenarios {
  var value = 0
  expect_runs_give_way(
    each(Change.blur, Change.undo),
    () => {
      value += 1
      file = io.open_to_write("canvas", durable: false)
      expect FileControl.set_attribute(file.handle, "user.tag", "{value}") is :done
    },
    () => {},
  )
}

test "no link among the work files leads a run to change another folder" with scenarios {
  (link, target) = each(
    ("canvas.tilejob", "/here/other"),
    ("canvas.tilejob/draft", "/here/other/draft"),
    ("canvas.tilejob/unfinished-undo", "/here/other/unfinished-undo"),
    ("canvas.tilejob/undo-1", "/here/other/undo-1"),
    ("canvas.tilejob/undo-2", "/here/other/undo-2"),
  )

  with_history(() => {
    // These are good records, so that a run has no other reason to stop.
    record = read_file_bytes("canvas.tilejob/undo-1") else panic("no record")
    for name in work_files { write_file("other/{name}", record) }
    io.remove_tree(system.any_path(link))
    file_details.make_symlink(system.any_path(target), system.any_path(link))

    _ = run_command(each(Change.blur, Change.undo).command)
    expect io.list_names("other") == work_files.sorted()
    expect work_files.all(name => read_file_bytes("other/{name}") == record)
  })
}

test "a canvas can be changed in a folder that this user can't list" with scenarios {
  original = noise(3, 2, 255)
  with_empty_disk(() => {
    write_file("art/canvas", original.file())
    file_details.chmod("art", 0o300)
    expect run_command("apply art/canvas invert")
      == CommandResult { stdout: "progress 100%\napplied\n" }
    expect run_command("undo art/canvas") == CommandResult { stdout: "undone\n" }
    expect read_file_bytes("art/canvas") == original.file()
  })
}

test "two runs on one canvas take turns" with scenarios {
  (first, second) = (each(Change.blur, Change.undo), each(Change.threshold, Change.undo))
  with_history(() => check_concurrent(first.command, second.command))
}

// Ways to take a folder from under a run on current/canvas, where `current` is a link to `art`. The
// columns say where its canvas and its records then are.
table Move        | canvas: Str      | records: Str {
  trash_records   | "art/canvas"     | "trash"
  replace_records | "art/canvas"     | "trash"
  replace_folder  | "art.old/canvas" | "art.old/canvas.tilejob"
  relink_folder   | "art/canvas"     | "art/canvas.tilejob"
}

fn copy_folder(from: Str, to: Str) {
  for (name, contents) in files_in(from) {
    if contents is some(bytes) { write_file("{to}/{name}", bytes) }
  }
}

fn Move.make(self) {
  match self {
    :trash_records | :replace_records => {
      io.rename("art/canvas.tilejob", "trash")
      if self is :replace_records { copy_folder("trash", "art/canvas.tilejob") }
    }
    :replace_folder => {
      io.rename("art", "art.old")
      copy_folder("art.old", "art")
    }
    :relink_folder => {
      copy_folder("art", "other")
      io.remove("current")
      file_details.make_symlink("other", "current")
    }
  }
}

// Starts again, with a canvas that has one change to undo.
fn set_up_folders(original: Image) {
  for name in io.list_names(".") { io.remove_tree("./{name}") }
  write_file("art/canvas", original.file())
  file_details.make_symlink("art", "current")
  expect run_command("apply current/canvas invert").exit_code == 0
}

// How many file operations a run's last look at its folders takes, with the rename that follows.
const last_moment = 5

test "a run whose folder is taken away at any moment fails, and touches no other run's files"
    with scenarios {
  set_time_limit(120s)
  original = noise(3, 2, 255)
  inverted = original.filtered([:invert])
  move = each(Move.all)
  (command, target) = each(
    ("apply current/canvas blur:1", inverted.filtered([:blur(1)])),
    ("undo current/canvas", original),
  )

  with_empty_disk(() => {
    var unnoticed = 0
    for operation in 1..1000 {
      set_up_folders(original)
      records = files_in("art/canvas.tilejob")

      // These stand for another run's work. They're good records, so they give no reason to stop.
      record = records[0].1 else panic("no record")
      others = work_files.sorted().map(name => (name, records[0].1))
      (result, paused) = sim.pause_at_file_operation(
        operation,
        1m,
        () => run_command(command),
        _ => {
          // Until it has changed something, it might as well have started after the move.
          if files_in("art/canvas.tilejob") == records { return none }
          move.make()
          io.make_folders("current/canvas.tilejob")
          for name in work_files { io.save("current/canvas.tilejob/{name}", record) }
          read_file_bytes(move.canvas)
        },
      )

      at_move = paused else return
      canvas = at_move else continue
      expect files_in("current/canvas.tilejob") == others
      if move is :replace_folder | :relink_folder { expect io.read("current/canvas") == canvas }

      if result.exit_code == 0 {
        if canvas != target.file() { unnoticed += 1 }
        expect read_file_bytes(move.canvas) == target.file() and unnoticed <= last_moment
      } else {
        expect result.exit_code == 1 and unnoticed == 0
        expect read_file_bytes(move.canvas) == inverted.file() and files_in(move.records) == records
      }
    }

    panic("the run never finished")
  })
}

test "a run that's waiting for its turn fails if its folder is taken away" with scenarios {
  (move, command) = (each(Move.all), each("apply current/canvas blur:1", "undo current/canvas"))
  with_empty_disk(() => {
    set_up_folders(noise(3, 2, 255))
    lock = io.lock("art/canvas.tilejob/")
    process = start_command(command)
    wait(1s)
    move.make()
    moved = files_in(".")
    _ = take lock
    expect process.wait_for_exit(1m) == 1 and files_in(".") == moved
    expect process.stderr()
      == "tilejob: the canvas's folder or its .tilejob was moved or replaced during this run\n"
  })
}
