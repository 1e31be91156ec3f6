// These tests run the real main on a simulated machine. This file has the plainest jobs, and the
// helpers that it shares with scenes/, which has a file for each other subject.
import codec
import file_details
import sim
import system
import unix
import unix { FileControl }
import server/scenarios {
  CommandResult, becomes_true, check_all_or_nothing, check_concurrent, main_host, read_file_bytes,
  run_command, set_disk_fault, start_command, wait, write_file,
}
import ./filters { Filter }
import ./model { AnyFilter, AnyImage, AnyRect, AnyStack, Image, Kind, Side, noise }

pub fn with_empty_disk(scene: fn()) { scenarios.run(main, autostart: false, scene) }

// The file is called just "canvas", since it may be in any format.
pub fn with_canvas(image: Image, scene: fn()) {
  with_empty_disk(() => {
    write_file("canvas", image.file())
    scene()
  })
}

// Starts with a canvas that has one change to undo.
pub fn with_history(scene: fn()) {
  with_canvas(noise(3, 2, 255), () => {
    expect run_command("apply canvas invert").exit_code == 0
    scene()
  })
}

pub fn canvas_is(image: Image) -> Bool { read_file_bytes("canvas") == image.file() }

// Returns the name of everything below a folder, with its contents if it's a file. It reads even a
// file that the program may not.
pub fn files_in(folder: Str) -> List<(Text, List<u8>?)> {
  io.walk(system.any_path(folder), _ => true).map(entry => {
    contents = if entry.stat.kind is :file {
      read_file_bytes(io.real_path(entry.path))
    } else {
      none
    }

    expect (contents is not none) == (entry.stat.kind is :file)
    (entry.name, contents)
  })
}

pub fn refused(message: Str) -> CommandResult {
  CommandResult { exit_code: 1, stderr: "tilejob: {message}\n" }
}

// The preview of a tile that ends as this image, and has its top left corner at x, y.
pub fn preview_line(tile: Image, x: Int = 0, y: Int = 0) -> Text {
  "preview {x},{y},{tile.width()},{tile.rows.size} {codec.base64(tile.file())}"
}

// What a job prints if that's its only tile.
pub fn previewed(tile: Image, x: Int = 0, y: Int = 0) -> CommandResult {
  CommandResult { stdout: "{preview_line(tile, x, y)}\nprogress 100%\napplied\n" }
}

// Changes to try after `with_history`.
pub table Change | command: Str {
  blur           | "apply canvas blur:1 --tile 2"
  threshold      | "apply canvas threshold:128"
  undo           | "undo canvas"
}

// What a change after `with_history` may leave in the work folder, if it crashes.
pub const work_files: List<Text> = ["draft", "unfinished-undo", "undo-1", "undo-2"]

test "filters run in order, and only the selection changes" with scenarios {
  with_canvas(Image { rows: [[0, 0, 90, 0, 0]], white: 100 }, () => {
    expect run_command("apply canvas blur:1 invert --select 2,0,9,9 --tile 2")
      == CommandResult { stdout: "progress 100%\napplied\n" }
    expect canvas_is(Image { rows: [[0, 0, 70, 70, 100]], white: 100 })
  })
}

test "the canvas matches the whole image filtered in one pass" (
  sample: AnyImage,
  any_stack: AnyStack,
  tile_size: Side,
) with scenarios {
  stack = any_stack.map(filter => filter.filter())
  with_canvas(sample.image(), () => {
    words = stack.map(filter => filter.text()).join(" ")
    expect run_command("apply canvas {words} --tile {tile_size}").exit_code == 0
    expect canvas_is(sample.image().filtered(stack))
  })
}

test "a given tile size is obeyed, and with no radius over 256 the size is 256" with scenarios {
  (row, options, x, pixel) = each(
    (List<u16>.filled(1, 65) + [90], "blur:3000 --tile 1", 1, u16(78)),
    (List<u16>.filled(256, 65) + [122], "blur:256", 256, u16(65)),
  )

  with_canvas(Image { rows: [row], white: 255 }, () => {
    expect run_command("apply canvas {options} --view {x},0,1,1").stdout.lines() == [
      preview_line(Image { rows: [[pixel]], white: 255 }, x),
      "progress 50%",
      "progress 100%",
      "applied",
    ]
  })
}

test "a wide job chooses larger tiles, which plan shows, and gets the same pixels" with scenarios {
  stack: List<Filter> = [:invert, each(Filter.blur(257), Filter.sharpen(600, 50))]
  image = noise(520, 1, 255)
  with_canvas(image, () => {
    job = "canvas {stack[0]} {stack[1]} --view 0,0,1,1 --workers 1"
    expect run_command("plan {job}").stdout.lines()[1] == "  {stack[1]}: 1 tile in 0,0,520,1"
    expect run_command("apply {job}") == previewed(image.filtered(stack))
    expect canvas_is(image.filtered(stack))
  })
}

test "a canvas's format is known by its contents, whatever its name" with scenarios {
  (image, name) = (noise(2, 1, 255, kind: each(Kind.all)), each("c.pgm", "c.ppm", "c.pam"))
  with_empty_disk(() => {
    write_file(name, image.file())
    expect run_command("apply {name} invert").exit_code == 0
    expect read_file_bytes(name) == image.filtered([:invert]).file()
    expect read_file_bytes("{name}.tilejob/undo-1") is not none
  })
}

test "the header and anything after the pixels are kept" with scenarios {
  with_empty_disk(() => {
    write_file("canvas", "P5 # mine\n2 1 130\nABtail")
    expect run_command("apply canvas invert").exit_code == 0
    expect read_file_bytes("canvas") == "P5 # mine\n2 1 130\nA@tail".bytes
  })
}

test "a PAM of another tuple type is refused" with scenarios {
  with_empty_disk(() => {
    write_file("canvas", "P7\nWIDTH 1\nHEIGHT 1\nDEPTH 4\nMAXVAL 255\nTUPLTYPE CMYK\nENDHDR\nabcd")
    allowed = "GRAYSCALE, GRAYSCALE_ALPHA, RGB or RGB_ALPHA"
    expect run_command(each("apply canvas invert", "plan canvas invert", "undo canvas"))
      == refused("\"canvas\": TUPLTYPE must be {allowed}, and not CMYK")
  })
}

test "a color canvas keeps its header and anything after the pixels" with scenarios {
  header = each(
    "P6 # mine\n1 1 130\n",
    "P7\n# mine\nMAXVAL 130\n\nTUPLTYPE RGB\nDEPTH 3\nWIDTH 1\nHEIGHT 1\nENDHDR\n",
  )

  with_empty_disk(() => {
    write_file("canvas", "{header}ABCtail")
    expect run_command("apply canvas invert").exit_code == 0
    expect read_file_bytes("canvas") == "{header}A@?tail".bytes
  })
}

test "a job that can't run is refused, and says why" with scenarios {
  image = noise(40, 40, 255)
  with_canvas(image, () => {
    write_file("text", "hello")
    expect run_command("apply none invert") == refused("\"none\": no such file or folder")
    expect run_command("apply text invert")
      == refused("\"text\": not a binary PGM file (P5), PPM file (P6) or PAM file (P7)")
    expect run_command("apply . invert")
      == refused("the canvas has to be a regular file, and not a link")
    expect run_command("apply canvas invert --select 40,0,5,5")
      == refused("no pixel of the canvas is selected")
    for words in ["", "blur", "invert --tile 0", "invert --memory lots", "invert --select 1,2"] {
      expect run_command("apply canvas {words}").exit_code == 2
    }

    expect canvas_is(image)
  })
}

// Returns the limit that a refusal names, in K.
fn figure_in(refusal: CommandResult) -> Int {
  refusal.stderr.strip_prefix("tilejob: this job needs at least --memory ")
      ?.strip_suffix("K\n")
      ?.to_int()
    else panic("{refusal}")
}

test "a limit too small to count the plan or the mask gets a figure that will do" with scenarios {
  with_canvas(noise(2, 2, 255), () => {
    command = "{each("apply", "plan")} canvas blur:50 {each("", "--mask canvas")} --memory"
    refusal = run_command("{command} {each("0", "1K")}")
    expect refusal.exit_code == 1 and refusal.stdout == ""
    expect run_command("{command} {figure_in(refusal)}K").stderr == ""
  })
}

test "no command is refused with the limit that it named, or a larger one" (
  sample: AnyImage,
  any_stack: AnyStack,
  has_mask: Bool,
  tile_size: Side?,
  limit: u16,
  spare_kilobytes: u16,
) with scenarios {
  words = any_stack.map(filter => filter.filter().text()).join(" ")
  mask = if has_mask { "--mask mask.pgm" } else { "" }
  tile = if tile_size is some(size) { "--tile {size}" } else { "" }
  job = "canvas {words} {mask} {tile} --view 0,0,1,1 --memory"
  with_canvas(sample.image(), () => {
    write_file("mask.pgm", noise(sample.width, sample.height, 1).filtered([:threshold(0)]).file())
    refusal = run_command("apply {job} {limit}")
    expect run_command("plan {job} {limit}") == refusal
    expect run_command("plan {job} {figure_in(refusal) + spare_kilobytes}K").exit_code == 0
    expect run_command("apply {job} {figure_in(refusal)}K").exit_code == 0
  })
}

test "a small job with scattered rectangles still fits in a small limit" with scenarios {
  rows: List<List<u16>> = [
    [0, 37, 74, 10, 47, 84, 20, 57],
    [53, 90, 26, 63, 100, 36, 73, 9],
    [5, 42, 79, 15, 52, 89, 25, 62],
    [58, 95, 31, 68, 4, 41, 78, 14],
    [10, 47, 84, 20, 57, 94, 30, 67],
  ]

  with_canvas(Image { rows, white: 100 }, () => {
    selection = "--select=0,0,1,1 --select=6,1,2,1 --select=3,2,1,2 --select=7,4,1,1"
    changed = Image {
      rows: [
        [52, 37, 74, 10, 47, 84, 20, 57],
        [53, 90, 26, 63, 100, 36, 51, 50],
        [5, 42, 79, 45, 52, 89, 25, 62],
        [58, 95, 31, 44, 4, 41, 78, 14],
        [10, 47, 84, 20, 57, 94, 30, 44],
      ],
      white: 100,
    }

    expect run_command(
      "apply canvas sharpen:1 invert blur:2 {selection} --memory 9M --view 0,0,8,5"
    ) == previewed(changed)
  })
}

test "a refusal names the least memory that will do" with scenarios {
  image = noise(40, 40, 255)
  with_canvas(image, () => {
    command = "apply canvas blur:4 sharpen:2 --tile 8 --memory"
    refusal = run_command("{command} 16K")
    expect refusal.exit_code == 1
    needed = figure_in(refusal)
    expect run_command("{command} {needed - 1}K") == refusal and canvas_is(image)
    expect run_command("{command} {needed}K").exit_code == 0
    expect canvas_is(image.filtered([:blur(4), :sharpen(2, 100)]))
  })
}

test "plan shows the neighbors that each stage needs, and changes nothing" with scenarios {
  image = noise(40, 40, 255)
  with_canvas(image, () => {
    options = "--tile 10 --select 10,10,20,10 --view 0,0,20,20 --workers 1"
    expect run_command("plan canvas blur:8 sharpen:3 {options}").stdout.lines() == [
      "visible pass using 4125K",
      "  sharpen:3:100: 1 tile in 10,10,10,10",
      "  blur:8: 9 tiles in 7,7,16,16",
      "  read: 16 tiles in 0,0,31,31",
      "pass using 4125K",
      "  sharpen:3:100: 1 tile in 20,10,10,10",
      "  blur:8: 9 tiles in 17,7,16,16",
      "  read: 16 tiles in 9,0,31,31",
    ]

    expect canvas_is(image)
  })
}

test "a bad pixel in the last tile leaves the canvas as it was" with scenarios {
  var image = noise(9, 9, 100)
  image.rows[8][8] = 101
  with_canvas(image, () => {
    result = run_command("apply canvas blur:1 --tile 1")
    expect result.exit_code == 1
    expect result.stderr == "tilejob: \"canvas\": a pixel is above the file's maximum value\n"
    expect canvas_is(image) and read_file_bytes("canvas.tilejob/draft") is none
  })
}

test "each undo takes back one job exactly" (sample: AnyImage, jobs: [(AnyFilter, AnyRect); 3])
    with scenarios {
  with_canvas(sample.image(), () => {
    var earlier = List<List<u8>?>()
    for (filter, area) in jobs {
      before = read_file_bytes("canvas")
      result = run_command("apply canvas {filter.filter()} --select={area.rect()} --tile 5")
      if result != refused("no pixel of the canvas is selected") {
        expect result.exit_code == 0
        earlier.push(before)
      }
    }

    for before in reverse earlier {
      expect run_command("undo canvas") == CommandResult { stdout: "undone\n" }
      expect read_file_bytes("canvas") == before
    }

    expect run_command("undo canvas") == refused("there's nothing to undo")
    expect canvas_is(sample.image())
  })
}

test "jobs that cancel out or change nothing are still undone one by one" with scenarios {
  image = noise(3, 2, 255)
  with_canvas(image, () => {
    for filter in ["invert", "invert", "blur:0", "invert"] {
      expect run_command("apply canvas {filter}").exit_code == 0
    }

    for expected in [image, image, image.filtered([:invert]), image] {
      expect run_command("undo canvas").exit_code == 0 and canvas_is(expected)
    }

    expect run_command("undo canvas") == refused("there's nothing to undo")
  })
}

test "undo doesn't discard another program's edit" with scenarios {
  edited = noise(3, 2, 255, seed: 7)
  with_canvas(noise(3, 2, 255), () => {
    expect run_command("apply canvas invert").exit_code == 0
    write_file("canvas", edited.file())
    expect run_command("apply canvas blur:1").exit_code == 0
    expect run_command("undo canvas").exit_code == 0
    expect run_command("undo canvas")
      == refused("another program has edited the canvas, and undoing would lose that edit")
    expect canvas_is(edited)
  })
}

test "a damaged record restores the exact canvas or nothing" (
  position: u8,
  is_in_pixels: Bool,
  new_byte: u8?,
) with scenarios {
  image = noise(3, 2, 255)
  with_canvas(image, () => {
    expect run_command("apply canvas invert").exit_code == 0
    var record = read_file_bytes("canvas.tilejob/undo-1") else panic("no record")
    at = if is_in_pixels { record.size - 1 - position % 6 } else { Int(position) % 64 }
    if new_byte is some(byte) { record[at] = byte } else { record.truncate(at) }
    write_file("canvas.tilejob/undo-1", record)

    exit_code = run_command("undo canvas").exit_code
    expect (exit_code == 0 and canvas_is(image))
      or (exit_code == 1 and canvas_is(image.filtered([:invert])))
  })
}

fn damaged(record: Str) -> CommandResult {
  refused("\"canvas.tilejob/{record}\": this undo record is damaged")
}

test "a job succeeds after a record that's junk or empty, and is undone as far as that"
    with scenarios {
  (record, contents) = each(("undo-1", "junk"), ("undo-7", ""))
  image = Image { rows: [[65, 90], [97, 122]], white: 255 }
  with_canvas(image, () => {
    write_file("canvas.tilejob/{record}", contents)
    expect run_command("apply canvas invert --view 0,0,2,2")
      == previewed(Image { rows: [[190, 165], [158, 133]], white: 255 })
    expect run_command("undo canvas") == CommandResult { stdout: "undone\n" }
    expect run_command("undo canvas") == damaged(record)
    expect run_command("apply canvas blur:0 --view 0,0,2,2") == previewed(image)
    expect run_command("apply canvas blur:3000 --view 0,0,2,2")
      == previewed(Image { rows: [[94, 94], [94, 94]], white: 255 })
  })
}

type Damage = cut(u16) | flip(u8) | junk(List<u8>) | unreadable | folder | broken_link

fn Damage.do_to(self, name: Str) {
  path = system.any_path(name)
  var record = io.read(path)
  match self {
    :cut(size) => io.save(path, record[..size % record.size])
    :flip(position) => {
      record[position % 64] ^= 1
      io.save(path, record)
    }
    :junk(junk) => io.save(path, concat([junk, List.filled(record.size, u8(0))]))
    :unreadable => file_details.chmod(path, 0)
    :folder => {
      io.remove(path)
      io.make_folders(path)
    }
    :broken_link => {
      io.remove(path)
      file_details.make_symlink("nowhere", path)
    }
  }
}

test "no damage to old records stops a new job or its undo, and undo skips none" (
  damages: [Damage?; 2],
  filters: [AnyFilter; 2],
) with scenarios {
  with_canvas(noise(3, 2, 255), () => {
    var earlier = List<List<u8>?>()
    for x in 0..2 {
      earlier.push(read_file_bytes("canvas"))
      expect run_command("apply canvas invert --select {x},0,1,2").exit_code == 0
    }

    for at, damage in damages {
      if damage is some(done) { done.do_to("canvas.tilejob/undo-{at + 1}") }
    }

    old_records = files_in("canvas.tilejob")
    for filter in filters {
      earlier.push(read_file_bytes("canvas"))
      expect run_command("apply canvas {filter.filter()}")
        == CommandResult { stdout: "progress 100%\napplied\n" }
    }

    for _ in filters {
      expect run_command("undo canvas") == CommandResult { stdout: "undone\n" }
      expect read_file_bytes("canvas") == earlier.remove(earlier.size - 1)
    }

    expect files_in("canvas.tilejob") == old_records
    for at, before in reverse earlier {
      state = (read_file_bytes("canvas"), files_in("canvas.tilejob"))
      result = run_command("undo canvas")
      if result.exit_code == 0 {
        expect read_file_bytes("canvas") == before
        continue
      }

      // A flipped bit in a checksum can look like another program's edit.
      expect result.exit_code == 1 and damages[at] is not none
      expect result.stderr.contains("undo-{at + 1}") or damages[at] is some(:flip(_))
      expect run_command("undo canvas") == result
      expect (read_file_bytes("canvas"), files_in("canvas.tilejob")) == state
      return
    }
  })
}

// Putting the earlier file back leaves just what a crash before the rename does.
test "undo gets past a crash's record that the next job couldn't read" with scenarios {
  original = noise(3, 2, 255)
  with_history(() => {
    expect run_command(Change.blur.command).exit_code == 0
    write_file("canvas", original.filtered([:invert]).file())
    file_details.chmod("canvas.tilejob/undo-2", 0)
    expect run_command(Change.threshold.command).exit_code == 0
    write_file("canvas", original.filtered([:invert]).file())
    file_details.chmod("canvas.tilejob/undo-2", 0o644)

    expect run_command("undo canvas").exit_code == 0 and canvas_is(original)
  })
}

test "a draft that another run left is no part of the next job" with scenarios {
  image = Image { rows: [[10, 20, 30, 40], [50, 60, 70, 80]], white: 100 }
  with_empty_disk(() => {
    write_file("art/canvas", image.file())
    write_file("art/canvas.tilejob/draft", "P5\n4 2\n100\ndddd2<FP")
    expect run_command("apply art/canvas invert --select 1,0,2,1")
      == CommandResult { stdout: "progress 100%\napplied\n" }
    changed = Image { rows: [[10, 80, 70, 40], [50, 60, 70, 80]], white: 100 }
    expect run_command("apply art/canvas blur:0 --view 0,0,4,2") == previewed(changed)
    expect run_command("undo art/canvas") == CommandResult { stdout: "undone\n" }
  })
}

test "a kill, a power cut or a failing disk leaves the old canvas or the new" with scenarios {
  command = each(Change.blur, Change.undo).command
  with_history(() => {
    check_all_or_nothing(command, ignored_files: work_files.map(name => "canvas.tilejob/{name}"))
  })
}

test "whatever fails, the exit code tells what happened, and undo still works" with scenarios {
  original = noise(3, 2, 255)
  inverted = original.filtered([:invert])
  (change, target) = each((Change.blur, inverted.filtered([:blur(1)])), (Change.undo, original))
  with_history(() => {
    var exit_code = 0
    simulate(() => { exit_code = run_command(change.command).exit_code })
    match exit_code {
      0 => expect canvas_is(target)
      1 | 143 => expect canvas_is(inverted)
      3 | 137 => expect canvas_is(target) or canvas_is(inverted)
      else => panic("exit code {exit_code}")
    }

    if change is :blur and canvas_is(target) { expect run_command("undo canvas").exit_code == 0 }
    if not canvas_is(original) {
      expect canvas_is(inverted) and run_command("undo canvas").exit_code == 0
    }

    expect canvas_is(original)
    expect run_command("undo canvas") == refused("there's nothing to undo")
  })
}

// Every sync takes a second, so the signal comes during each of them in turn.
test "a signal cancels a change without a trace, or comes too late to matter" with scenarios {
  (signal, signal_code) = each((unix.SignalKind.int, 130), (unix.SignalKind.term, 143))
  original = noise(3, 2, 255)
  inverted = original.filtered([:invert])
  (change, target) = each((Change.blur, inverted.filtered([:blur(1)])), (Change.undo, original))
  with_history(() => {
    before = files_in("canvas.tilejob")
    set_disk_fault(:slow(1s))
    for seconds in 0..20 {
      process = start_command(change.command)
      wait(1s * seconds + 500ms)
      process.signal(signal)
      exit_code = process.wait_for_exit(1m)
      if exit_code == 0 {
        expect seconds >= 2 and canvas_is(target) and process.stderr() == ""
        return
      }

      expect exit_code == signal_code
      expect process.stderr() == "tilejob: canceled, and the canvas is unchanged\n"
      expect canvas_is(inverted) and files_in("canvas.tilejob") == before
    }

    panic("the change never finished")
  })
}

test "a job doesn't overwrite what another program saves meanwhile" with scenarios {
  edited = noise(3, 2, 255, seed: 7)
  with_history(() => {
    before = files_in("canvas.tilejob")
    set_disk_fault(:slow(1s))
    process = start_command(Change.blur.command)
    expect becomes_true(1m, () => process.stdout().contains("progress 100%"))
    write_file("canvas", edited.file())

    expect process.wait_for_exit(1m) == 1
    expect process.stderr()
      == "tilejob: another program changed the canvas while this one was running\n"
    expect canvas_is(edited) and files_in("canvas.tilejob") == before
  })
}

fn has_draft() -> Bool { read_file_bytes("canvas.tilejob/draft") is not none }

// Calls `meddle` during each sync in turn, from the making of a run's draft until its rename. Each
// of those runs has to fail, and to leave the canvas and its history as `meddle` left them.
fn expect_runs_give_way(change: Change, meddle: fn(), put_back: fn()) {
  with_history(() => {
    (canvas, history) = (read_file_bytes("canvas"), files_in("canvas.tilejob"))
    set_disk_fault(:slow(1s))
    for seconds in 0..20 {
      process = start_command(change.command)
      expect becomes_true(1m, has_draft)
      wait(1s * seconds)
      if read_file_bytes("canvas") != canvas {
        expect seconds > 0 and process.wait_for_exit(1m) == 0
        return
      }

      meddle()
      meddled = read_file_bytes("canvas")
      expect process.wait_for_exit(1m) == 1
      expect process.stderr()
        == "tilejob: another program changed the canvas while this one was running\n"
      expect read_file_bytes("canvas") == meddled and files_in("canvas.tilejob") == history
      put_back()
    }

    panic("the change never finished")
  })
}

// Like a write through a mapping, this leaves the file's size and times as they were.
fn flip_bit(position: u8, bit: u8) {
  main_host().edit_disk(disk => {
    edit contents = disk.files.get("canvas") else panic("no canvas")
    contents[position % contents.size] ^= u8(1) << (bit % 8)
  })
}

test "no run overwrites another program's edit, however quiet" (position: u8, bit: u8)
    with scenarios {
  change = each(Change.blur, Change.undo)
  expect_runs_give_way(change, () => flip_bit(position, bit), () => flip_bit(position, bit))
}

fn set_access(mode: Int, user: Int, group: Int) {
  file_details.chown("canvas", user, group)
  file_details.chmod("canvas", mode)
}

test "no run takes back a change to who may use the canvas" with scenarios {
  change = each(Change.blur, Change.undo)
  (mode, user, group) =
    each((0o600, 0, 0), (0o444, 0, 0), (0o664, 0, 0), (0o644, 7, 0), (0o644, 0, 7))
  expect_runs_give_way(change, () => set_access(mode, user, group), () => set_access(0o644, 0, 0))
}

// Linux keeps an access list as an attribute, and changing one needn't change the mode.
test "no run drops an attribute that the canvas is given meanwhile" with scenarios {
  var value = 0
  expect_runs_give_way(
    each(Change.blur, Change.undo),
    () => {
      value += 1
      file = io.open_to_write("canvas", durable: false)
      expect FileControl.set_attribute(file.handle, "user.tag", "{value}") is :done
    },
    () => {},
  )
}

test "no link among the work files leads a run to change another folder" with scenarios {
  (link, target) = each(
    ("canvas.tilejob", "/here/other"),
    ("canvas.tilejob/draft", "/here/other/draft"),
    ("canvas.tilejob/unfinished-undo", "/here/other/unfinished-undo"),
    ("canvas.tilejob/undo-1", "/here/other/undo-1"),
    ("canvas.tilejob/undo-2", "/here/other/undo-2"),
  )

  with_history(() => {
    // These are good records, so that a run has no other reason to stop.
    record = read_file_bytes("canvas.tilejob/undo-1") else panic("no record")
    for name in work_files { write_file("other/{name}", record) }
    io.remove_tree(system.any_path(link))
    file_details.make_symlink(system.any_path(target), system.any_path(link))

    _ = run_command(each(Change.blur, Change.undo).command)
    expect io.list_names("other") == work_files.sorted()
    expect work_files.all(name => read_file_bytes("other/{name}") == record)
  })
}

test "a canvas can be changed in a folder that this user can't list" with scenarios {
  original = noise(3, 2, 255)
  with_empty_disk(() => {
    write_file("art/canvas", original.file())
    file_details.chmod("art", 0o300)
    expect run_command("apply art/canvas invert")
      == CommandResult { stdout: "progress 100%\napplied\n" }
    expect run_command("undo art/canvas") == CommandResult { stdout: "undone\n" }
    expect read_file_bytes("art/canvas") == original.file()
  })
}

test "two runs on one canvas take turns" with scenarios {
  (first, second) = (each(Change.blur, Change.undo), each(Change.threshold, Change.undo))
  with_history(() => check_concurrent(first.command, second.command))
}

// Ways to take a folder from under a run on current/canvas, where `current` is a link to `art`. The
// columns say where its canvas and its records then are.
table Move        | canvas: Str      | records: Str {
  trash_records   | "art/canvas"     | "trash"
  replace_records | "art/canvas"     | "trash"
  replace_folder  | "art.old/canvas" | "art.old/canvas.tilejob"
  relink_folder   | "art/canvas"     | "art/canvas.tilejob"
}

fn copy_folder(from: Str, to: Str) {
  for (name, contents) in files_in(from) {
    if contents is some(bytes) { write_file("{to}/{name}", bytes) }
  }
}

fn Move.make(self) {
  match self {
    :trash_records | :replace_records => {
      io.rename("art/canvas.tilejob", "trash")
      if self is :replace_records { copy_folder("trash", "art/canvas.tilejob") }
    }
    :replace_folder => {
      io.rename("art", "art.old")
      copy_folder("art.old", "art")
    }
    :relink_folder => {
      copy_folder("art", "other")
      io.remove("current")
      file_details.make_symlink("other", "current")
    }
  }
}

// Starts again, with a canvas that has one change to undo.
fn set_up_folders(original: Image) {
  for name in io.list_names(".") { io.remove_tree("./{name}") }
  write_file("art/canvas", original.file())
  file_details.make_symlink("art", "current")
  expect run_command("apply current/canvas invert").exit_code == 0
}

// How many file operations a run's last look at its folders takes, with the rename that follows.
const last_moment = 5

test "a run whose folder is taken away at any moment fails, and touches no other run's files"
    with scenarios {
  set_time_limit(120s)
  original = noise(3, 2, 255)
  inverted = original.filtered([:invert])
  move = each(Move.all)
  (command, target) = each(
    ("apply current/canvas blur:1", inverted.filtered([:blur(1)])),
    ("undo current/canvas", original),
  )

  with_empty_disk(() => {
    var unnoticed = 0
    for operation in 1..1000 {
      set_up_folders(original)
      records = files_in("art/canvas.tilejob")

      // These stand for another run's work. They're good records, so they give no reason to stop.
      record = records[0].1 else panic("no record")
      others = work_files.sorted().map(name => (name, records[0].1))
      (result, paused) = sim.pause_at_file_operation(
        operation,
        1m,
        () => run_command(command),
        _ => {
          // Until it has changed something, it might as well have started after the move.
          if files_in("art/canvas.tilejob") == records { return none }
          move.make()
          io.make_folders("current/canvas.tilejob")
          for name in work_files { io.save("current/canvas.tilejob/{name}", record) }
          read_file_bytes(move.canvas)
        },
      )

      at_move = paused else return
      canvas = at_move else continue
      expect files_in("current/canvas.tilejob") == others
      if move is :replace_folder | :relink_folder { expect io.read("current/canvas") == canvas }

      if result.exit_code == 0 {
        if canvas != target.file() { unnoticed += 1 }
        expect read_file_bytes(move.canvas) == target.file() and unnoticed <= last_moment
      } else {
        expect result.exit_code == 1 and unnoticed == 0
        expect read_file_bytes(move.canvas) == inverted.file() and files_in(move.records) == records
      }
    }

    panic("the run never finished")
  })
}

test "a run that's waiting for its turn fails if its folder is taken away" with scenarios {
  (move, command) = (each(Move.all), each("apply current/canvas blur:1", "undo current/canvas"))
  with_empty_disk(() => {
    set_up_folders(noise(3, 2, 255))
    lock = io.lock("art/canvas.tilejob/")
    process = start_command(command)
    wait(1s)
    move.make()
    moved = files_in(".")
    _ = take lock
    expect process.wait_for_exit(1m) == 1 and files_in(".") == moved
    expect process.stderr()
      == "tilejob: the canvas's folder or its .tilejob was moved or replaced during this run\n"
  })
}
