// These tests run the real main on a simulated machine. This file has the plainest jobs, and the
// helpers that it shares with scenes/, which has a file for each other subject.
import codec
import file_details
import system
import server/scenarios { CommandResult, read_file_bytes, run_command, write_file }
import ./model { AnyImage, AnyStack, Image, Kind, Side, noise }

pub fn with_empty_disk(scene: fn()) { scenarios.run(main, autostart: false, scene) }

// The file is called just "canvas", since it may be in any format.
pub fn with_canvas(image: Image, scene: fn()) {
  with_empty_disk(() => {
    write_file("canvas", image.file())
    scene()
  })
}

// Starts with a canvas that has one change to undo.
pub fn with_history(scene: fn()) {
  with_canvas(noise(3, 2, 255), () => {
    expect run_command("apply canvas invert").exit_code == 0
    scene()
  })
}

pub fn canvas_is(image: Image) -> Bool { read_file_bytes("canvas") == image.file() }

// Returns the name of everything below a folder, with its contents if it's a file. It reads even a
// file that the program may not.
pub fn files_in(folder: Str) -> List<(Text, List<u8>?)> {
  io.walk(system.any_path(folder), _ => true).map(entry => {
    contents = if entry.stat.kind is :file {
      read_file_bytes(io.real_path(entry.path))
    } else {
      none
    }

    expect (contents is not none) == (entry.stat.kind is :file)
    (entry.name, contents)
  })
}

pub fn refused(message: Str) -> CommandResult {
  CommandResult { exit_code: 1, stderr: "tilejob: {message}\n" }
}

// The preview of a tile that ends as this image, and has its top left corner at x, y.
pub fn preview_line(tile: Image, x: Int = 0, y: Int = 0) -> Text {
  "preview {x},{y},{tile.width()},{tile.rows.size} {codec.base64(tile.file())}"
}

// What a job prints if that's its only tile.
pub fn previewed(tile: Image, x: Int = 0, y: Int = 0) -> CommandResult {
  CommandResult { stdout: "{preview_line(tile, x, y)}\nprogress 100%\napplied\n" }
}

// Changes to try after `with_history`.
pub table Change | command: Str {
  blur           | "apply canvas blur:1 --tile 2"
  threshold      | "apply canvas threshold:128"
  undo           | "undo canvas"
}

// What a change after `with_history` may leave in the work folder, if it crashes.
pub const work_files: List<Text> = ["draft", "unfinished-undo", "undo-1", "undo-2"]

test "filters run in order, and only the selection changes" with scenarios {
  with_canvas(Image { rows: [[0, 0, 90, 0, 0]], white: 100 }, () => {
    expect run_command("apply canvas blur:1 invert --select 2,0,9,9 --tile 2")
      == CommandResult { stdout: "progress 100%\napplied\n" }
    expect canvas_is(Image { rows: [[0, 0, 70, 70, 100]], white: 100 })
  })
}

test "strong sharpening rounds toward zero, and stops at black and white" with scenarios {
  with_canvas(Image { rows: [[50, 50, 53, 53, 2, 98, 98]], white: 100 }, () => {
    expect run_command("apply canvas sharpen:1:150 --view 0,0,7,1")
      == previewed(Image { rows: [[50, 49, 54, 78, 0, 100, 98]], white: 100 })
  })
}

test "the canvas matches the whole image filtered in one pass" (
  sample: AnyImage,
  any_stack: AnyStack,
  tile_size: Side,
) with scenarios {
  stack = any_stack.map(filter => filter.filter())
  with_canvas(sample.image(), () => {
    words = stack.map(filter => filter.text()).join(" ")
    expect run_command("apply canvas {words} --tile {tile_size}").exit_code == 0
    expect canvas_is(sample.image().filtered(stack))
  })
}

test "a canvas's format is known by its contents, whatever its name" with scenarios {
  (image, name) = (noise(2, 1, 255, kind: each(Kind.all)), each("c.pgm", "c.ppm", "c.pam"))
  with_empty_disk(() => {
    write_file(name, image.file())
    expect run_command("apply {name} invert").exit_code == 0
    expect read_file_bytes(name) == image.filtered([:invert]).file()
    expect read_file_bytes("{name}.tilejob/undo-1") is not none
  })
}

test "the header and anything after the pixels are kept" with scenarios {
  with_empty_disk(() => {
    write_file("canvas", "P5 # mine\n2 1 130\nABtail")
    expect run_command("apply canvas invert").exit_code == 0
    expect read_file_bytes("canvas") == "P5 # mine\n2 1 130\nA@tail".bytes
  })
}

test "a color canvas keeps its header and anything after the pixels" with scenarios {
  header = each(
    "P6 # mine\n1 1 130\n",
    "P7\n# mine\nMAXVAL 130\n\nTUPLTYPE RGB\nDEPTH 3\nWIDTH 1\nHEIGHT 1\nENDHDR\n",
  )

  with_empty_disk(() => {
    write_file("canvas", "{header}ABCtail")
    expect run_command("apply canvas invert").exit_code == 0
    expect read_file_bytes("canvas") == "{header}A@?tail".bytes
  })
}

test "a canvas can be changed in a folder that this user can't list" with scenarios {
  original = noise(3, 2, 255)
  with_empty_disk(() => {
    write_file("art/canvas", original.file())
    file_details.chmod("art", 0o300)
    expect run_command("apply art/canvas invert")
      == CommandResult { stdout: "progress 100%\napplied\n" }
    expect run_command("undo art/canvas") == CommandResult { stdout: "undone\n" }
    expect read_file_bytes("art/canvas") == original.file()
  })
}

test "a job that can't run is refused, and says why" with scenarios {
  image = noise(40, 40, 255)
  with_canvas(image, () => {
    write_file("text", "hello")
    expect run_command("apply none invert") == refused("\"none\": no such file or folder")
    expect run_command("apply text invert")
      == refused("\"text\": not a binary PGM file (P5), PPM file (P6) or PAM file (P7)")
    expect run_command("apply . invert")
      == refused("the canvas has to be a regular file, and not a link")
    expect run_command("apply canvas invert --select 40,0,5,5")
      == refused("no pixel of the canvas is selected")
    for words in ["", "blur", "invert --tile 0", "invert --memory lots", "invert --select 1,2"] {
      expect run_command("apply canvas {words}").exit_code == 2
    }

    expect canvas_is(image)
  })
}

test "a PAM of another tuple type is refused" with scenarios {
  with_empty_disk(() => {
    write_file("canvas", "P7\nWIDTH 1\nHEIGHT 1\nDEPTH 4\nMAXVAL 255\nTUPLTYPE CMYK\nENDHDR\nabcd")
    allowed = "GRAYSCALE, GRAYSCALE_ALPHA, RGB or RGB_ALPHA"
    expect run_command(each("apply canvas invert", "plan canvas invert", "undo canvas"))
      == refused("\"canvas\": TUPLTYPE must be {allowed}, and not CMYK")
  })
}

test "rectangles on both sides of the canvas select nothing between them" with scenarios {
  image = Image { rows: [[50, 49, 54, 78, 0, 100, 98]], white: 100 }
  with_canvas(image, () => {
    expect run_command("apply canvas invert --select 7,0,3,3 --select=-4,0,4,1")
      == refused("no pixel of the canvas is selected")
    expect canvas_is(image)
  })
}

test "a bad pixel in the last tile leaves the canvas as it was" with scenarios {
  var image = noise(9, 9, 100)
  image.rows[8][8] = 101
  with_canvas(image, () => {
    result = run_command("apply canvas blur:1 --tile 1")
    expect result.exit_code == 1
    expect result.stderr == "tilejob: \"canvas\": a pixel is above the file's maximum value\n"
    expect canvas_is(image) and read_file_bytes("canvas.tilejob/draft") is none
  })
}
