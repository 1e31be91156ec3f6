// These tests run the real main on a simulated machine.
import codec
import file_details
import sim
import system
import unix { FileControl }
import server/scenarios {
  CommandResult, becomes_true, main_host, check_all_or_nothing, check_concurrent, read_file_bytes,
  run_command, set_disk_fault, start_command, wait, write_file,
}
import ./filters { Filter }
import ./geometry { Rect }
import ./model {
  AnyFilter, AnyImage, AnyRect, AnySelection, AnyStack, Image, Kind, Side, SmallRadius, noise,
  strip,
}

fn with_empty_disk(scene: fn()) { scenarios.run(main, autostart: false, scene) }

// The file is called just "canvas", since it may be in any format.
fn with_canvas(image: Image, scene: fn()) {
  with_empty_disk(() => {
    write_file("canvas", image.file())
    scene()
  })
}

fn canvas_is(image: Image) -> Bool { read_file_bytes("canvas") == image.file() }

// Returns the name of everything below a folder, with its contents if it's a file. It reads even a
// file that the program may not.
fn files_in(folder: Str) -> List<(Text, List<u8>?)> {
  io.walk(system.any_path(folder), _ => true).map(entry => {
    contents = if entry.stat.kind is :file {
      read_file_bytes(io.real_path(entry.path))
    } else {
      none
    }

    expect (contents is not none) == (entry.stat.kind is :file)
    (entry.name, contents)
  })
}

fn refused(message: Str) -> CommandResult {
  CommandResult { exit_code: 1, stderr: "tilejob: {message}\n" }
}

// The preview of a tile that ends as this image, and has its top left corner at x, y.
fn preview_line(tile: Image, x: Int = 0, y: Int = 0) -> Text {
  "preview {x},{y},{tile.width()},{tile.rows.size} {codec.base64(tile.file())}"
}

// What a job prints if that's its only tile.
fn previewed(tile: Image, x: Int = 0, y: Int = 0) -> CommandResult {
  CommandResult { stdout: "{preview_line(tile, x, y)}\nprogress 100%\napplied\n" }
}

test "a preview has a tile's place, and its pixels as a file in base64" with scenarios {
  with_canvas(Image { rows: [[10, 60, 50]], white: 100 }, () => {
    expect run_command("apply canvas invert --select 1,0,2,1 --view 0,0,3,1").stdout
      == "preview 1,0,2,1 UDUKMiAxCjEwMAooMg==\nprogress 100%\napplied\n"
  })
}

test "filters run in order, and only the selection changes" with scenarios {
  with_canvas(Image { rows: [[0, 0, 90, 0, 0]], white: 100 }, () => {
    expect run_command("apply canvas blur:1 invert --select 2,0,9,9 --tile 2")
      == CommandResult { stdout: "progress 100%\napplied\n" }
    expect canvas_is(Image { rows: [[0, 0, 70, 70, 100]], white: 100 })
  })
}

test "the canvas matches the whole image filtered in one pass" (
  sample: AnyImage,
  any_stack: AnyStack,
  tile_size: Side,
) with scenarios {
  stack = any_stack.map(filter => filter.filter())
  with_canvas(sample.image(), () => {
    words = stack.map(filter => filter.text()).join(" ")
    expect run_command("apply canvas {words} --tile {tile_size}").exit_code == 0
    expect canvas_is(sample.image().filtered(stack))
  })
}

test "a mask selects the pixels that aren't black, along with any rectangles" with scenarios {
  with_canvas(Image { rows: [[1, 2, 3], [4, 5, 6]], white: 9 }, () => {
    write_file("mask.pgm", Image { rows: [[0, 1, 0], [300, 0, 0]], white: 300 }.file())
    expect run_command("apply canvas invert --mask mask.pgm --tile 2").exit_code == 0
    expect canvas_is(Image { rows: [[1, 7, 3], [5, 5, 6]], white: 9 })
    expect run_command("apply canvas threshold:1 --mask mask.pgm --select 2,1,1,1").exit_code == 0
    expect canvas_is(Image { rows: [[1, 9, 3], [9, 5, 9]], white: 9 })
    expect run_command("undo canvas").exit_code == 0
    expect canvas_is(Image { rows: [[1, 7, 3], [5, 5, 6]], white: 9 })
  })
}

test "only the last --mask counts" with scenarios {
  with_canvas(Image { rows: [[10, 30]], white: 100 }, () => {
    write_file("left.pgm", Image { rows: [[100, 0]], white: 100 }.file())
    write_file("right.pgm", Image { rows: [[0, 100]], white: 100 }.file())
    expect run_command("apply canvas invert --mask left.pgm --mask right.pgm --view 0,0,2,1")
      == previewed(Image { rows: [[70]], white: 100 }, x: 1)
  })
}

test "a mask that's empty, the wrong size or over the memory limit is refused" with scenarios {
  image = noise(2, 1, 255)
  with_canvas(image, () => {
    write_file("black.pgm", Image { rows: [[0, 0]], white: 1 }.file())
    write_file("tall.pgm", Image { rows: [[1], [1]], white: 1 }.file())
    expect run_command("apply canvas invert --mask black.pgm")
      == refused("no pixel of the canvas is selected")
    expect run_command("apply canvas invert --mask tall.pgm")
      == refused("the mask has to be the same size as the canvas")
    expect run_command("apply canvas invert --mask black.pgm --memory 10")
      == refused("this job needs at least --memory 4098K")
    expect canvas_is(image)
  })
}

// Returns the area and the file of a line that's a preview.
fn preview_in(line: Str) -> (Rect, List<u8>)? {
  ["preview", area, encoded] = line.split(' ').list() else return none
  (try Rect.read(area), try codec.from_base64(encoded))
}

test "visible tiles are finished and previewed before the others" with scenarios {
  with_canvas(Image { rows: [[0, 0, 90, 0, 0, 0, 0, 9]], white: 100 }, () => {
    expect run_command("apply canvas blur:1 --tile 2 --view 3,0,1,1").stdout.lines() == [
      preview_line(Image { rows: [[30, 30]], white: 100 }, x: 2),
      "progress 25%",
      "progress 50%",
      "progress 100%",
      "applied",
    ]
  })
}

test "a given tile size is obeyed, and with no radius over 256 the size is 256" with scenarios {
  (row, options, x, pixel) = each(
    (List<u16>.filled(1, 65) + [90], "blur:3000 --tile 1", 1, u16(78)),
    (List<u16>.filled(256, 65) + [122], "blur:256", 256, u16(65)),
  )

  with_canvas(Image { rows: [row], white: 255 }, () => {
    expect run_command("apply canvas {options} --view {x},0,1,1").stdout.lines() == [
      preview_line(Image { rows: [[pixel]], white: 255 }, x),
      "progress 50%",
      "progress 100%",
      "applied",
    ]
  })
}

test "a wide job chooses larger tiles, which plan shows, and gets the same pixels" with scenarios {
  stack: List<Filter> = [:invert, each(Filter.blur(257), Filter.sharpen(600, 50))]
  image = noise(520, 1, 255)
  with_canvas(image, () => {
    job = "canvas {stack[0]} {stack[1]} --view 0,0,1,1 --workers 1"
    expect run_command("plan {job}").stdout.lines()[1] == "  {stack[1]}: 1 tile in 0,0,520,1"
    expect run_command("apply {job}") == previewed(image.filtered(stack))
    expect canvas_is(image.filtered(stack))
  })
}

test "a preview that's printed in pieces is still one line and one file" with scenarios {
  image = noise(each(199, 200, 201), 170, 65535, kind: each(Kind.pgm, Kind.ppm))
  with_canvas(image, () => {
    expect run_command("apply canvas invert --view 0,0,1,1").stdout.lines()
      == [preview_line(image.filtered([:invert])), "progress 100%", "applied"]
  })
}

test "previews show the final pixels of all that's selected and in view" (
  sample: AnyImage,
  filter: AnyFilter,
  selected: [AnyRect; 2],
  radius: SmallRadius,
  view: AnyRect,
  tile_size: Side,
) with scenarios {
  selection = AnySelection { rectangles: [selected[0], selected[1]], mask_seed: none }
  chosen = selection.chosen(sample.width, sample.height)
  feather = each(0, radius + 1)
  expected = sample.image().filtered_inside([filter.filter()], chosen, feather: feather)
  with_canvas(sample.image(), () => {
    options = "--select={selected[0].rect()} --select={selected[1].rect()} --view={view.rect()}"
    result =
      run_command("apply canvas {filter.filter()} {options} --tile {tile_size} --feather {feather}")
    expect canvas_is(expected)

    previews = result.stdout.lines().filter_map(preview_in)
    for (area, file) in previews { expect file == expected.part(area).file() }

    for y, row in chosen {
      for x, is_chosen in row {
        if is_chosen and view.rect().has(x, y) {
          expect previews.any(((area, _)) => area.has(x, y))
        }
      }
    }
  })
}

test "a job whose reader has gone away stops, and changes nothing" with scenarios {
  image = noise(4, 4, 255)
  with_canvas(image, () => {
    set_disk_fault(:slow(1s))
    process = start_command("apply canvas invert")
    process.close_output()
    expect process.wait_for_exit(1m) == 1
    expect canvas_is(image) and read_file_bytes("canvas.tilejob/draft") is none
  })
}

test "a canvas's format is known by its contents, whatever its name" with scenarios {
  (image, name) = (noise(2, 1, 255, kind: each(Kind.all)), each("c.pgm", "c.ppm", "c.pam"))
  with_empty_disk(() => {
    write_file(name, image.file())
    expect run_command("apply {name} invert").exit_code == 0
    expect read_file_bytes(name) == image.filtered([:invert]).file()
    expect read_file_bytes("{name}.tilejob/undo-1") is not none
  })
}

test "the header and anything after the pixels are kept" with scenarios {
  with_empty_disk(() => {
    write_file("canvas", "P5 # mine\n2 1 130\nABtail")
    expect run_command("apply canvas invert").exit_code == 0
    expect read_file_bytes("canvas") == "P5 # mine\n2 1 130\nA@tail".bytes
  })
}

test "each color of a PPM is filtered, and a threshold goes by their brightness" with scenarios {
  with_empty_disk(() => {
    write_file("canvas", "P6\n3 1\n255\nAZxB0!z1d")
    softened = strip(:ppm, 255, [[189, 186, 178], [171, 193, 171], [161, 206, 188]])
    expect run_command("apply canvas blur:1 invert --view 0,0,3,1") == previewed(softened)

    pixels: List<u8> = [100, 0, 0, 0, 100, 0, 59, 59, 59, 59, 59, 58, 0, 100, 3]
    write_file("canvas", concat(["P6\n5 1\n100\n", pixels]))
    thresholded =
      strip(:ppm, 100, [[0, 0, 0], [0, 0, 0], [100, 100, 100], [0, 0, 0], [100, 100, 100]])
    expect run_command("apply canvas threshold:59 --view 0,0,5,1") == previewed(thresholded)
  })
}

// Red, half-clear blue, and then three clear pixels that hide green, green and dark gray.
const layer = strip(:rgb_alpha, 100, [
  [100, 0, 0, 100],
  [0, 0, 100, 50],
  [0, 100, 0, 0],
  [0, 100, 0, 0],
  [7, 8, 9, 0],
])

test "a layer's colors are weighted by alpha, and one undo takes back every channel"
    with scenarios {
  with_canvas(layer, () => {
    blurred =
      strip(:rgb_alpha, 100, [[67, 0, 33, 50], [0, 0, 100, 17], [0, 100, 0, 0], [7, 8, 9, 0]])
    expect run_command("apply canvas blur:1 --select 1,0,4,1 --view 1,0,4,1")
      == previewed(blurred, x: 1)

    expect run_command("undo canvas") == CommandResult { stdout: "undone\n" } and canvas_is(layer)
  })
}

test "--lock-alpha softens a shape's colors and keeps its outline" with scenarios {
  with_canvas(layer, () => {
    expect run_command("plan canvas blur:1 --lock-alpha") == run_command("plan canvas blur:1")
    softened = strip(:rgb_alpha, 100, [
      [67, 0, 33, 100],
      [67, 0, 33, 50],
      [67, 0, 33, 0],
      [0, 100, 0, 0],
      [7, 8, 9, 0],
    ])
    expect run_command("apply canvas blur:1 blur:1 --lock-alpha --view 0,0,5,1")
      == previewed(softened)
  })
}

test "--lock-alpha has no effect without an alpha channel" with scenarios {
  image = noise(4, 3, 255, kind: each(Kind.pgm, Kind.ppm, Kind.gray, Kind.rgb))
  with_canvas(image, () => {
    expect result_of(image, "blur:1 --lock-alpha") == image.filtered([:blur(1)])
  })
}

test "a gray layer of 16 bits is sharpened, and its preview has the plain header" with scenarios {
  header = "P7\n# a layer\nTUPLTYPE GRAYSCALE_ALPHA\nMAXVAL 30000\n\nDEPTH 2\nHEIGHT 1\nWIDTH 3\n"
  with_empty_disk(() => {
    write_file("canvas", concat([header, "ENDHDR\nAAu0  '", [16, 112, 0, 0, 0]]))
    sharpened = strip(:gray_alpha, 30000, [[12235, 30000], [24956, 10000], [0, 0]])
    expect run_command("apply canvas sharpen:1:50 invert --view 0,0,3,1") == previewed(sharpened)
  })
}

// Returns the image with other colors under its clear pixels.
fn Image.hiding(self, colors: Image) -> Image {
  var image = copy self
  for y in 0..@rows.size {
    for x in 0..@width() {
      if @alpha(x, y) == 0 { image.set(x, y, colors.pixel(x, y)[..@kind.colors]) }
    }
  }

  image
}

// Returns what a job makes of an 8-bit image.
fn result_of(image: Image, job: Str) -> Image {
  write_file("canvas", image.file())
  expect run_command("apply canvas {job}").exit_code == 0
  file = read_file_bytes("canvas") else panic("no canvas")
  rows = file[image.header().size..].chunks(image.rows[0].size)
  Image { ..image, rows: rows.map(row => row.map(byte => u16(byte))) }
}

test "color under clear pixels never shows" (
  size: (Side, Side),
  seed: u8,
  any_stack: AnyStack,
  selected: AnyRect,
) with scenarios {
  kind = each(Kind.gray_alpha, Kind.rgb_alpha)
  (image, other) = (noise(size.0, size.1, 255, seed, kind), noise(12, 12, 255, seed +% 1, kind))
  words = any_stack.map(filter => filter.filter().text()).join(" ")
  options = "{each("", "--lock-alpha")} {each("", "--feather 2")}"
  job = "{words} --select 0,0,1,1 --select={selected.rect()} --tile 5 {options}"
  with_empty_disk(() => {
    expect result_of(image, job).hiding(other) == result_of(image.hiding(other), job).hiding(other)
  })
}

test "with --lock-alpha, or with no blur, no alpha changes" (seed: u8, any_stack: AnyStack)
    with scenarios {
  image = noise(7, 6, 255, seed, each(Kind.gray_alpha, Kind.rgb_alpha))
  words = any_stack.map(filter => filter.filter().text()).join(" ")
  job = each("{words} --lock-alpha", words.replace("blur", "sharpen"))
  with_canvas(image, () => {
    after = result_of(image, "{job} --tile 5 {each("", "--select 1,1,9,9 --feather 2")}")
    for y in 0..6 {
      for x in 0..7 { expect after.alpha(x, y) == image.alpha(x, y) }
    }
  })
}

test "a feathered edge takes 1/5, then 3/5, then all of the effect" with scenarios {
  image = Image { rows: [List.filled(12, 0)], white: 100 }
  with_canvas(image, () => {
    edge = Image { rows: [[20, 60, 100, 100, 60, 20]], white: 100 }
    expect run_command("apply canvas invert --select 3,0,6,1 --feather 2 --view 3,0,6,1")
      == previewed(edge, x: 3)
    expect canvas_is(Image { rows: [[0, 0, 0, 20, 60, 100, 100, 60, 20, 0, 0, 0]], white: 100 })
    expect run_command("undo canvas") == CommandResult { stdout: "undone\n" } and canvas_is(image)
  })
}

test "feathered corners come out rounded" with scenarios {
  with_canvas(Image { rows: List.filled(9, List.filled(9, 100)), white: 100 }, () => {
    rounded = Image {
      rows: [
        [100, 67, 67, 67, 100],
        [67, 0, 0, 0, 67],
        [67, 0, 0, 0, 67],
        [67, 0, 0, 0, 67],
        [100, 67, 67, 67, 100],
      ],
      white: 100,
    }

    expect run_command("apply canvas invert --select 2,2,5,5 --feather 1 --view 2,2,5,5")
      == previewed(rounded, x: 2, y: 2)
  })
}

test "nothing fades at the canvas's edge, or where rectangles touch or overlap" with scenarios {
  with_canvas(Image { rows: [List.filled(12, 0)], white: 100 }, () => {
    job = "canvas invert --select -3,0,7,1 --select 4,0,3,1 --select 5,0,4,1 --feather 2"
    expect run_command("apply {job} --tile 4 --workers 1 --view 0,0,12,1").stdout.lines() == [
      preview_line(Image { rows: [[100, 100, 100, 100]], white: 100 }),
      preview_line(Image { rows: [[100, 100, 100, 60]], white: 100 }, x: 4),
      preview_line(Image { rows: [[20]], white: 100 }, x: 8),
      "progress 100%",
      "applied",
    ]
  })
}

test "a mask is feathered, however bright its pixels are" with scenarios {
  with_canvas(Image { rows: [[41, 41, 51, 41, 41, 41]], white: 100 }, () => {
    write_file("mask.pgm", Image { rows: [[1, 100, 7, 0, 0, 0]], white: 100 }.file())
    faded = Image { rows: [[0, 21, 61]], white: 100 }
    expect run_command("apply canvas threshold:50 --mask mask.pgm --feather 2 --view 0,0,3,1")
      == previewed(faded)
  })
}

test "each color of a PPM is feathered, after the whole stack" with scenarios {
  (red, green, pink) = ([u8(90), 0, 30], [u8(0), 60, 30], [u8(90), 0, 100])
  with_empty_disk(() => {
    write_file("canvas", concat(["P6\n8 1\n100\n", red, red, red, green, pink, green, red, red]))
    faded = strip(:ppm, 100, [[73, 27, 43], [40, 80, 47], [70, 60, 47], [13, 67, 36]])
    expect run_command("apply canvas blur:1 invert --select 2,0,4,1 --feather 1 --view 2,0,4,1")
      == previewed(faded, x: 2)
  })
}

test "a selection that's too thin for its feathering is still one step to undo" with scenarios {
  image = Image { rows: [[10, 20, 30, 40, 50, 60, 70, 80]], white: 100 }
  with_canvas(image, () => {
    kept = Image { rows: [[40, 50]], white: 100 }
    expect run_command("apply canvas invert --select 3,0,2,1 --feather 1000 --view 3,0,2,1")
      == previewed(kept, x: 3)
    expect canvas_is(image) and run_command("undo canvas") == CommandResult { stdout: "undone\n" }
    expect run_command("undo canvas") == refused("there's nothing to undo")
  })
}

test "feathering leaves a hole in the selection alone, however small" with scenarios {
  with_canvas(Image { rows: [List.filled(7, 0)], white: 100 }, () => {
    expect run_command(
      "apply canvas invert --select 0,0,3,1 --select 4,0,3,1 --feather 2"
    ).exit_code == 0
    expect canvas_is(Image { rows: [[100, 50, 60, 0, 60, 50, 100]], white: 100 })
  })
}

test "--feather takes only a whole number from 0 to 1000" with scenarios {
  image = Image { rows: [[65, 66]], white: 100 }
  with_canvas(image, () => {
    value = each("1001", "-1", "1.5", "soft", "")
    result = run_command("{each("apply", "plan")} canvas invert --feather {value}")
    expect result.exit_code == 2 and result.stdout == "" and result.stderr.contains("feather")
    expect canvas_is(image)
  })
}

// The limits are such that the wide job is refused, takes small tiles, and takes large ones.
test "feathering changes no plan, even where the job chooses its tile size" with scenarios {
  with_canvas(noise(2100, 1, 255), () => {
    job = "canvas {each("blur:1", "blur:257")} --select 9,0,2080,1 --view 0,0,99,1"
    command = "plan {job} --memory {each("1K", "4125K", "256M")}"
    expect run_command("{command} --feather 1000") == run_command(command)
  })
}

test "any channel above the maximum fails the job, even under a clear pixel" with scenarios {
  var image = layer
  image.rows[0][each(16..20)] = 101
  with_canvas(image, () => {
    expect run_command("apply canvas invert")
      == refused("\"canvas\": a pixel is above the file's maximum value")
    expect canvas_is(image)
  })
}

test "tiles and progress aren't counted once for each channel" with scenarios {
  with_canvas(noise(8, 1, 255, kind: each(Kind.all)), () => {
    expect run_command("plan canvas blur:1 --tile 2").stdout.lines()[1..]
      == ["  blur:1: 4 tiles in 0,0,8,1", "  read: 4 tiles in 0,0,8,1"]
    expect run_command("apply canvas blur:1 --tile 1 --workers 1").stdout
      == "progress 50%\nprogress 100%\napplied\n"
  })
}

test "a PAM of another tuple type is refused" with scenarios {
  with_empty_disk(() => {
    write_file("canvas", "P7\nWIDTH 1\nHEIGHT 1\nDEPTH 4\nMAXVAL 255\nTUPLTYPE CMYK\nENDHDR\nabcd")
    allowed = "GRAYSCALE, GRAYSCALE_ALPHA, RGB or RGB_ALPHA"
    expect run_command(each("apply canvas invert", "plan canvas invert", "undo canvas"))
      == refused("\"canvas\": TUPLTYPE must be {allowed}, and not CMYK")
  })
}

test "a color canvas keeps its header and anything after the pixels" with scenarios {
  header = each(
    "P6 # mine\n1 1 130\n",
    "P7\n# mine\nMAXVAL 130\n\nTUPLTYPE RGB\nDEPTH 3\nWIDTH 1\nHEIGHT 1\nENDHDR\n",
  )

  with_empty_disk(() => {
    write_file("canvas", "{header}ABCtail")
    expect run_command("apply canvas invert").exit_code == 0
    expect read_file_bytes("canvas") == "{header}A@?tail".bytes
  })
}

test "a mask has to be a PGM, whatever the canvas is" with scenarios {
  image = noise(2, 1, 255, kind: :ppm)
  with_canvas(image, () => {
    write_file("m.ppm", noise(2, 1, 255, kind: each(Kind.all[1..])).file())
    expect run_command("apply canvas invert --mask m.ppm")
      == refused("\"m.ppm\": not a binary PGM file (P5)")
    expect canvas_is(image)

    write_file("m.ppm", Image { rows: [[0, 1]], white: 1 }.file())
    expect run_command("apply canvas invert --mask m.ppm").exit_code == 0
    expect canvas_is(image.filtered_inside([:invert], [[false, true]]))
  })
}

test "a job that can't run is refused, and says why" with scenarios {
  image = noise(40, 40, 255)
  with_canvas(image, () => {
    write_file("text", "hello")
    expect run_command("apply none invert") == refused("\"none\": no such file or folder")
    expect run_command("apply text invert")
      == refused("\"text\": not a binary PGM file (P5), PPM file (P6) or PAM file (P7)")
    expect run_command("apply . invert")
      == refused("the canvas has to be a regular file, and not a link")
    expect run_command("apply canvas invert --select 40,0,5,5")
      == refused("no pixel of the canvas is selected")
    for words in ["", "blur", "invert --tile 0", "invert --memory lots", "invert --select 1,2"] {
      expect run_command("apply canvas {words}").exit_code == 2
    }

    expect canvas_is(image)
  })
}

// Returns the limit that a refusal names, in K.
fn figure_in(refusal: CommandResult) -> Int {
  refusal.stderr.strip_prefix("tilejob: this job needs at least --memory ")
      ?.strip_suffix("K\n")
      ?.to_int()
    else panic("{refusal}")
}

test "a limit too small to count the plan or the mask gets a figure that will do" with scenarios {
  with_canvas(noise(2, 2, 255), () => {
    command = "{each("apply", "plan")} canvas blur:50 {each("", "--mask canvas")} --memory"
    refusal = run_command("{command} {each("0", "1K")}")
    expect refusal.exit_code == 1 and refusal.stdout == ""
    expect run_command("{command} {figure_in(refusal)}K").stderr == ""
  })
}

test "no command is refused with the limit that it named, or a larger one" (
  sample: AnyImage,
  any_stack: AnyStack,
  has_mask: Bool,
  tile_size: Side?,
  limit: u16,
  spare_kilobytes: u16,
) with scenarios {
  words = any_stack.map(filter => filter.filter().text()).join(" ")
  mask = if has_mask { "--mask mask.pgm" } else { "" }
  tile = if tile_size is some(size) { "--tile {size}" } else { "" }
  job = "canvas {words} {mask} {tile} --view 0,0,1,1 --memory"
  with_canvas(sample.image(), () => {
    write_file("mask.pgm", noise(sample.width, sample.height, 1).filtered([:threshold(0)]).file())
    refusal = run_command("apply {job} {limit}")
    expect run_command("plan {job} {limit}") == refusal
    expect run_command("plan {job} {figure_in(refusal) + spare_kilobytes}K").exit_code == 0
    expect run_command("apply {job} {figure_in(refusal)}K").exit_code == 0
  })
}

test "a small job with scattered rectangles still fits in a small limit" with scenarios {
  rows: List<List<u16>> = [
    [0, 37, 74, 10, 47, 84, 20, 57],
    [53, 90, 26, 63, 100, 36, 73, 9],
    [5, 42, 79, 15, 52, 89, 25, 62],
    [58, 95, 31, 68, 4, 41, 78, 14],
    [10, 47, 84, 20, 57, 94, 30, 67],
  ]

  with_canvas(Image { rows, white: 100 }, () => {
    selection = "--select=0,0,1,1 --select=6,1,2,1 --select=3,2,1,2 --select=7,4,1,1"
    changed = Image {
      rows: [
        [52, 37, 74, 10, 47, 84, 20, 57],
        [53, 90, 26, 63, 100, 36, 51, 50],
        [5, 42, 79, 45, 52, 89, 25, 62],
        [58, 95, 31, 44, 4, 41, 78, 14],
        [10, 47, 84, 20, 57, 94, 30, 44],
      ],
      white: 100,
    }

    expect run_command(
      "apply canvas sharpen:1 invert blur:2 {selection} --memory 9M --view 0,0,8,5"
    ) == previewed(changed)
  })
}

test "a refusal names the least memory that will do" with scenarios {
  image = noise(40, 40, 255)
  with_canvas(image, () => {
    command = "apply canvas blur:4 sharpen:2 --tile 8 --memory"
    refusal = run_command("{command} 16K")
    expect refusal.exit_code == 1
    needed = figure_in(refusal)
    expect run_command("{command} {needed - 1}K") == refusal and canvas_is(image)
    expect run_command("{command} {needed}K").exit_code == 0
    expect canvas_is(image.filtered([:blur(4), :sharpen(2, 100)]))
  })
}

test "plan shows the neighbors that each stage needs, and changes nothing" with scenarios {
  image = noise(40, 40, 255)
  with_canvas(image, () => {
    options = "--tile 10 --select 10,10,20,10 --view 0,0,20,20 --workers 1"
    expect run_command("plan canvas blur:8 sharpen:3 {options}").stdout.lines() == [
      "visible pass using 4125K",
      "  sharpen:3:100: 1 tile in 10,10,10,10",
      "  blur:8: 9 tiles in 7,7,16,16",
      "  read: 16 tiles in 0,0,31,31",
      "pass using 4125K",
      "  sharpen:3:100: 1 tile in 20,10,10,10",
      "  blur:8: 9 tiles in 17,7,16,16",
      "  read: 16 tiles in 9,0,31,31",
    ]

    expect canvas_is(image)
  })
}

test "a bad pixel in the last tile leaves the canvas as it was" with scenarios {
  var image = noise(9, 9, 100)
  image.rows[8][8] = 101
  with_canvas(image, () => {
    result = run_command("apply canvas blur:1 --tile 1")
    expect result.exit_code == 1
    expect result.stderr == "tilejob: \"canvas\": a pixel is above the file's maximum value\n"
    expect canvas_is(image) and read_file_bytes("canvas.tilejob/draft") is none
  })
}

test "each undo takes back one job exactly" (sample: AnyImage, jobs: [(AnyFilter, AnyRect); 3])
    with scenarios {
  with_canvas(sample.image(), () => {
    var earlier = List<List<u8>?>()
    for (filter, area) in jobs {
      before = read_file_bytes("canvas")
      result = run_command("apply canvas {filter.filter()} --select={area.rect()} --tile 5")
      if result != refused("no pixel of the canvas is selected") {
        expect result.exit_code == 0
        earlier.push(before)
      }
    }

    for before in reverse earlier {
      expect run_command("undo canvas") == CommandResult { stdout: "undone\n" }
      expect read_file_bytes("canvas") == before
    }

    expect run_command("undo canvas") == refused("there's nothing to undo")
    expect canvas_is(sample.image())
  })
}

test "jobs that cancel out or change nothing are still undone one by one" with scenarios {
  image = noise(3, 2, 255)
  with_canvas(image, () => {
    for filter in ["invert", "invert", "blur:0", "invert"] {
      expect run_command("apply canvas {filter}").exit_code == 0
    }

    for expected in [image, image, image.filtered([:invert]), image] {
      expect run_command("undo canvas").exit_code == 0 and canvas_is(expected)
    }

    expect run_command("undo canvas") == refused("there's nothing to undo")
  })
}

test "undo doesn't discard another program's edit" with scenarios {
  edited = noise(3, 2, 255, seed: 7)
  with_canvas(noise(3, 2, 255), () => {
    expect run_command("apply canvas invert").exit_code == 0
    write_file("canvas", edited.file())
    expect run_command("apply canvas blur:1").exit_code == 0
    expect run_command("undo canvas").exit_code == 0
    expect run_command("undo canvas")
      == refused("another program has edited the canvas, and undoing would lose that edit")
    expect canvas_is(edited)
  })
}

test "a damaged record restores the exact canvas or nothing" (
  position: u8,
  is_in_pixels: Bool,
  new_byte: u8?,
) with scenarios {
  image = noise(3, 2, 255)
  with_canvas(image, () => {
    expect run_command("apply canvas invert").exit_code == 0
    var record = read_file_bytes("canvas.tilejob/undo-1") else panic("no record")
    at = if is_in_pixels { record.size - 1 - position % 6 } else { Int(position) % 64 }
    if new_byte is some(byte) { record[at] = byte } else { record.truncate(at) }
    write_file("canvas.tilejob/undo-1", record)

    exit_code = run_command("undo canvas").exit_code
    expect (exit_code == 0 and canvas_is(image))
      or (exit_code == 1 and canvas_is(image.filtered([:invert])))
  })
}

fn damaged(record: Str) -> CommandResult {
  refused("\"canvas.tilejob/{record}\": this undo record is damaged")
}

test "a job succeeds after a record that's junk or empty, and is undone as far as that"
    with scenarios {
  (record, contents) = each(("undo-1", "junk"), ("undo-7", ""))
  image = Image { rows: [[65, 90], [97, 122]], white: 255 }
  with_canvas(image, () => {
    write_file("canvas.tilejob/{record}", contents)
    expect run_command("apply canvas invert --view 0,0,2,2")
      == previewed(Image { rows: [[190, 165], [158, 133]], white: 255 })
    expect run_command("undo canvas") == CommandResult { stdout: "undone\n" }
    expect run_command("undo canvas") == damaged(record)
    expect run_command("apply canvas blur:0 --view 0,0,2,2") == previewed(image)
    expect run_command("apply canvas blur:3000 --view 0,0,2,2")
      == previewed(Image { rows: [[94, 94], [94, 94]], white: 255 })
  })
}

type Damage = cut(u16) | flip(u8) | junk(List<u8>) | unreadable | folder | broken_link

fn Damage.do_to(self, name: Str) {
  path = system.any_path(name)
  var record = io.read(path)
  match self {
    :cut(size) => io.save(path, record[..size % record.size])
    :flip(position) => {
      record[position % 64] ^= 1
      io.save(path, record)
    }
    :junk(junk) => io.save(path, concat([junk, List.filled(record.size, u8(0))]))
    :unreadable => file_details.chmod(path, 0)
    :folder => {
      io.remove(path)
      io.make_folders(path)
    }
    :broken_link => {
      io.remove(path)
      file_details.make_symlink("nowhere", path)
    }
  }
}

test "no damage to old records stops a new job or its undo, and undo skips none" (
  damages: [Damage?; 2],
  filters: [AnyFilter; 2],
) with scenarios {
  with_canvas(noise(3, 2, 255), () => {
    var earlier = List<List<u8>?>()
    for x in 0..2 {
      earlier.push(read_file_bytes("canvas"))
      expect run_command("apply canvas invert --select {x},0,1,2").exit_code == 0
    }

    for at, damage in damages {
      if damage is some(done) { done.do_to("canvas.tilejob/undo-{at + 1}") }
    }

    old_records = files_in("canvas.tilejob")
    for filter in filters {
      earlier.push(read_file_bytes("canvas"))
      expect run_command("apply canvas {filter.filter()}")
        == CommandResult { stdout: "progress 100%\napplied\n" }
    }

    for _ in filters {
      expect run_command("undo canvas") == CommandResult { stdout: "undone\n" }
      expect read_file_bytes("canvas") == earlier.remove(earlier.size - 1)
    }

    expect files_in("canvas.tilejob") == old_records
    for at, before in reverse earlier {
      state = (read_file_bytes("canvas"), files_in("canvas.tilejob"))
      result = run_command("undo canvas")
      if result.exit_code == 0 {
        expect read_file_bytes("canvas") == before
        continue
      }

      // A flipped bit in a checksum can look like another program's edit.
      expect result.exit_code == 1 and damages[at] is not none
      expect result.stderr.contains("undo-{at + 1}") or damages[at] is some(:flip(_))
      expect run_command("undo canvas") == result
      expect (read_file_bytes("canvas"), files_in("canvas.tilejob")) == state
      return
    }
  })
}

table Change | command: Str {
  blur       | "apply canvas blur:1 --tile 2"
  threshold  | "apply canvas threshold:128"
  undo       | "undo canvas"
}

// Starts with a canvas that has one change to undo.
fn with_history(scene: fn()) {
  with_canvas(noise(3, 2, 255), () => {
    expect run_command("apply canvas invert").exit_code == 0
    scene()
  })
}

// Putting the earlier file back leaves just what a crash before the rename does.
test "undo gets past a crash's record that the next job couldn't read" with scenarios {
  original = noise(3, 2, 255)
  with_history(() => {
    expect run_command(Change.blur.command).exit_code == 0
    write_file("canvas", original.filtered([:invert]).file())
    file_details.chmod("canvas.tilejob/undo-2", 0)
    expect run_command(Change.threshold.command).exit_code == 0
    write_file("canvas", original.filtered([:invert]).file())
    file_details.chmod("canvas.tilejob/undo-2", 0o644)

    expect run_command("undo canvas").exit_code == 0 and canvas_is(original)
  })
}

test "a draft that another run left is no part of the next job" with scenarios {
  image = Image { rows: [[10, 20, 30, 40], [50, 60, 70, 80]], white: 100 }
  with_empty_disk(() => {
    write_file("art/canvas", image.file())
    write_file("art/canvas.tilejob/draft", "P5\n4 2\n100\ndddd2<FP")
    expect run_command("apply art/canvas invert --select 1,0,2,1")
      == CommandResult { stdout: "progress 100%\napplied\n" }
    changed = Image { rows: [[10, 80, 70, 40], [50, 60, 70, 80]], white: 100 }
    expect run_command("apply art/canvas blur:0 --view 0,0,4,2") == previewed(changed)
    expect run_command("undo art/canvas") == CommandResult { stdout: "undone\n" }
  })
}

// A crash may leave these, and the next test shows that they do no harm.
const work_files: List<Text> = ["draft", "unfinished-undo", "undo-1", "undo-2"]

test "a kill, a power cut or a failing disk leaves the old canvas or the new" with scenarios {
  command = each(Change.blur, Change.undo).command
  with_history(() => {
    check_all_or_nothing(command, ignored_files: work_files.map(name => "canvas.tilejob/{name}"))
  })
}

test "whatever fails, the exit code tells what happened, and undo still works" with scenarios {
  original = noise(3, 2, 255)
  inverted = original.filtered([:invert])
  (change, target) = each((Change.blur, inverted.filtered([:blur(1)])), (Change.undo, original))
  with_history(() => {
    var exit_code = 0
    simulate(() => { exit_code = run_command(change.command).exit_code })
    match exit_code {
      0 => expect canvas_is(target)
      1 | 143 => expect canvas_is(inverted)
      3 | 137 => expect canvas_is(target) or canvas_is(inverted)
      else => panic("exit code {exit_code}")
    }

    if change is :blur and canvas_is(target) { expect run_command("undo canvas").exit_code == 0 }
    if not canvas_is(original) {
      expect canvas_is(inverted) and run_command("undo canvas").exit_code == 0
    }

    expect canvas_is(original)
    expect run_command("undo canvas") == refused("there's nothing to undo")
  })
}

// Every sync takes a second, so the signal comes during each of them in turn.
test "a signal cancels a change without a trace, or comes too late to matter" with scenarios {
  (signal, signal_code) = each((unix.SignalKind.int, 130), (unix.SignalKind.term, 143))
  original = noise(3, 2, 255)
  inverted = original.filtered([:invert])
  (change, target) = each((Change.blur, inverted.filtered([:blur(1)])), (Change.undo, original))
  with_history(() => {
    before = files_in("canvas.tilejob")
    set_disk_fault(:slow(1s))
    for seconds in 0..20 {
      process = start_command(change.command)
      wait(1s * seconds + 500ms)
      process.signal(signal)
      exit_code = process.wait_for_exit(1m)
      if exit_code == 0 {
        expect seconds >= 2 and canvas_is(target) and process.stderr() == ""
        return
      }

      expect exit_code == signal_code
      expect process.stderr() == "tilejob: canceled, and the canvas is unchanged\n"
      expect canvas_is(inverted) and files_in("canvas.tilejob") == before
    }

    panic("the change never finished")
  })
}

test "a job doesn't overwrite what another program saves meanwhile" with scenarios {
  edited = noise(3, 2, 255, seed: 7)
  with_history(() => {
    before = files_in("canvas.tilejob")
    set_disk_fault(:slow(1s))
    process = start_command(Change.blur.command)
    expect becomes_true(1m, () => process.stdout().contains("progress 100%"))
    write_file("canvas", edited.file())

    expect process.wait_for_exit(1m) == 1
    expect process.stderr()
      == "tilejob: another program changed the canvas while this one was running\n"
    expect canvas_is(edited) and files_in("canvas.tilejob") == before
  })
}

fn has_draft() -> Bool { read_file_bytes("canvas.tilejob/draft") is not none }

// Calls `meddle` during each sync in turn, from the making of a run's draft until its rename. Each
// of those runs has to fail, and to leave the canvas and its history as `meddle` left them.
fn expect_runs_give_way(change: Change, meddle: fn(), put_back: fn()) {
  with_history(() => {
    (canvas, history) = (read_file_bytes("canvas"), files_in("canvas.tilejob"))
    set_disk_fault(:slow(1s))
    for seconds in 0..20 {
      process = start_command(change.command)
      expect becomes_true(1m, has_draft)
      wait(1s * seconds)
      if read_file_bytes("canvas") != canvas {
        expect seconds > 0 and process.wait_for_exit(1m) == 0
        return
      }

      meddle()
      meddled = read_file_bytes("canvas")
      expect process.wait_for_exit(1m) == 1
      expect process.stderr()
        == "tilejob: another program changed the canvas while this one was running\n"
      expect read_file_bytes("canvas") == meddled and files_in("canvas.tilejob") == history
      put_back()
    }

    panic("the change never finished")
  })
}

// Like a write through a mapping, this leaves the file's size and times as they were.
fn flip_bit(position: u8, bit: u8) {
  main_host().edit_disk(disk => {
    edit contents = disk.files.get("canvas") else panic("no canvas")
    contents[position % contents.size] ^= u8(1) << (bit % 8)
  })
}

test "no run overwrites another program's edit, however quiet" (position: u8, bit: u8)
    with scenarios {
  change = each(Change.blur, Change.undo)
  expect_runs_give_way(change, () => flip_bit(position, bit), () => flip_bit(position, bit))
}

fn set_access(mode: Int, user: Int, group: Int) {
  file_details.chown("canvas", user, group)
  file_details.chmod("canvas", mode)
}

test "no run takes back a change to who may use the canvas" with scenarios {
  change = each(Change.blur, Change.undo)
  (mode, user, group) =
    each((0o600, 0, 0), (0o444, 0, 0), (0o664, 0, 0), (0o644, 7, 0), (0o644, 0, 7))
  expect_runs_give_way(change, () => set_access(mode, user, group), () => set_access(0o644, 0, 0))
}

// Linux keeps an access list as an attribute, and changing one needn't change the mode.
test "no run drops an attribute that the canvas is given meanwhile" with scenarios {
  var value = 0
  expect_runs_give_way(
    each(Change.blur, Change.undo),
    () => {
      value += 1
      file = io.open_to_write("canvas", durable: false)
      expect FileControl.set_attribute(file.handle, "user.tag", "{value}") is :done
    },
    () => {},
  )
}

test "no link among the work files leads a run to change another folder" with scenarios {
  (link, target) = each(
    ("canvas.tilejob", "/here/other"),
    ("canvas.tilejob/draft", "/here/other/draft"),
    ("canvas.tilejob/unfinished-undo", "/here/other/unfinished-undo"),
    ("canvas.tilejob/undo-1", "/here/other/undo-1"),
    ("canvas.tilejob/undo-2", "/here/other/undo-2"),
  )

  with_history(() => {
    // These are good records, so that a run has no other reason to stop.
    record = read_file_bytes("canvas.tilejob/undo-1") else panic("no record")
    for name in work_files { write_file("other/{name}", record) }
    io.remove_tree(system.any_path(link))
    file_details.make_symlink(system.any_path(target), system.any_path(link))

    _ = run_command(each(Change.blur, Change.undo).command)
    expect io.list_names("other") == work_files.sorted()
    expect work_files.all(name => read_file_bytes("other/{name}") == record)
  })
}

test "a canvas can be changed in a folder that this user can't list" with scenarios {
  original = noise(3, 2, 255)
  with_empty_disk(() => {
    write_file("art/canvas", original.file())
    file_details.chmod("art", 0o300)
    expect run_command("apply art/canvas invert")
      == CommandResult { stdout: "progress 100%\napplied\n" }
    expect run_command("undo art/canvas") == CommandResult { stdout: "undone\n" }
    expect read_file_bytes("art/canvas") == original.file()
  })
}

test "two runs on one canvas take turns" with scenarios {
  (first, second) = (each(Change.blur, Change.undo), each(Change.threshold, Change.undo))
  with_history(() => check_concurrent(first.command, second.command))
}

// Ways to take a folder from under a run on current/canvas, where `current` is a link to `art`. The
// columns say where its canvas and its records then are.
table Move        | canvas: Str      | records: Str {
  trash_records   | "art/canvas"     | "trash"
  replace_records | "art/canvas"     | "trash"
  replace_folder  | "art.old/canvas" | "art.old/canvas.tilejob"
  relink_folder   | "art/canvas"     | "art/canvas.tilejob"
}

fn copy_folder(from: Str, to: Str) {
  for (name, contents) in files_in(from) {
    if contents is some(bytes) { write_file("{to}/{name}", bytes) }
  }
}

fn Move.make(self) {
  match self {
    :trash_records | :replace_records => {
      io.rename("art/canvas.tilejob", "trash")
      if self is :replace_records { copy_folder("trash", "art/canvas.tilejob") }
    }
    :replace_folder => {
      io.rename("art", "art.old")
      copy_folder("art.old", "art")
    }
    :relink_folder => {
      copy_folder("art", "other")
      io.remove("current")
      file_details.make_symlink("other", "current")
    }
  }
}

// Starts again, with a canvas that has one change to undo.
fn set_up_folders(original: Image) {
  for name in io.list_names(".") { io.remove_tree("./{name}") }
  write_file("art/canvas", original.file())
  file_details.make_symlink("art", "current")
  expect run_command("apply current/canvas invert").exit_code == 0
}

// How many file operations a run's last look at its folders takes, with the rename that follows.
const last_moment = 5

test "a run whose folder is taken away at any moment fails, and touches no other run's files"
    with scenarios {
  set_time_limit(120s)
  original = noise(3, 2, 255)
  inverted = original.filtered([:invert])
  move = each(Move.all)
  (command, target) = each(
    ("apply current/canvas blur:1", inverted.filtered([:blur(1)])),
    ("undo current/canvas", original),
  )

  with_empty_disk(() => {
    var unnoticed = 0
    for operation in 1..1000 {
      set_up_folders(original)
      records = files_in("art/canvas.tilejob")

      // These stand for another run's work. They're good records, so they give no reason to stop.
      record = records[0].1 else panic("no record")
      others = work_files.sorted().map(name => (name, records[0].1))
      (result, paused) = sim.pause_at_file_operation(
        operation,
        1m,
        () => run_command(command),
        _ => {
          // Until it has changed something, it might as well have started after the move.
          if files_in("art/canvas.tilejob") == records { return none }
          move.make()
          io.make_folders("current/canvas.tilejob")
          for name in work_files { io.save("current/canvas.tilejob/{name}", record) }
          read_file_bytes(move.canvas)
        },
      )

      at_move = paused else return
      canvas = at_move else continue
      expect files_in("current/canvas.tilejob") == others
      if move is :replace_folder | :relink_folder { expect io.read("current/canvas") == canvas }

      if result.exit_code == 0 {
        if canvas != target.file() { unnoticed += 1 }
        expect read_file_bytes(move.canvas) == target.file() and unnoticed <= last_moment
      } else {
        expect result.exit_code == 1 and unnoticed == 0
        expect read_file_bytes(move.canvas) == inverted.file() and files_in(move.records) == records
      }
    }

    panic("the run never finished")
  })
}

test "a run that's waiting for its turn fails if its folder is taken away" with scenarios {
  (move, command) = (each(Move.all), each("apply current/canvas blur:1", "undo current/canvas"))
  with_empty_disk(() => {
    set_up_folders(noise(3, 2, 255))
    lock = io.lock("art/canvas.tilejob/")
    process = start_command(command)
    wait(1s)
    move.make()
    moved = files_in(".")
    _ = take lock
    expect process.wait_for_exit(1m) == 1 and files_in(".") == moved
    expect process.stderr()
      == "tilejob: the canvas's folder or its .tilejob was moved or replaced during this run\n"
  })
}
