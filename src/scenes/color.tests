// Color canvases and transparent layers.
import server/scenarios { CommandResult, read_file_bytes, run_command, write_file }
import ../main { canvas_is, previewed, refused, with_canvas, with_empty_disk }
import ../model { AnyRect, AnyStack, Image, Kind, Side, noise, strip }

// Red, half-clear blue, and then three clear pixels that hide green, green and dark gray.
const layer = strip(:rgb_alpha, 100, [
  [100, 0, 0, 100],
  [0, 0, 100, 50],
  [0, 100, 0, 0],
  [0, 100, 0, 0],
  [7, 8, 9, 0],
])

// Returns the image with other colors under its clear pixels.
fn Image.hiding(self, colors: Image) -> Image {
  var image = copy self
  for y in 0..@rows.size {
    for x in 0..@width() {
      if @alpha(x, y) == 0 { image.set(x, y, colors.pixel(x, y)[..@kind.colors]) }
    }
  }

  image
}

// Returns what a job makes of an 8-bit image.
fn result_of(image: Image, job: Str) -> Image {
  write_file("canvas", image.file())
  expect run_command("apply canvas {job}").exit_code == 0
  file = read_file_bytes("canvas") else panic("no canvas")
  rows = file[image.header().size..].chunks(image.rows[0].size)
  Image { ..image, rows: rows.map(row => row.map(byte => u16(byte))) }
}

test "each color of a PPM is filtered, and a threshold goes by their brightness" with scenarios {
  with_empty_disk(() => {
    write_file("canvas", "P6\n3 1\n255\nAZxB0!z1d")
    softened = strip(:ppm, 255, [[189, 186, 178], [171, 193, 171], [161, 206, 188]])
    expect run_command("apply canvas blur:1 invert --view 0,0,3,1") == previewed(softened)

    pixels: List<u8> = [100, 0, 0, 0, 100, 0, 59, 59, 59, 59, 59, 58, 0, 100, 3]
    write_file("canvas", concat(["P6\n5 1\n100\n", pixels]))
    thresholded =
      strip(:ppm, 100, [[0, 0, 0], [0, 0, 0], [100, 100, 100], [0, 0, 0], [100, 100, 100]])
    expect run_command("apply canvas threshold:59 --view 0,0,5,1") == previewed(thresholded)
  })
}

test "a layer's colors are weighted by alpha, and one undo takes back every channel"
    with scenarios {
  with_canvas(layer, () => {
    blurred =
      strip(:rgb_alpha, 100, [[67, 0, 33, 50], [0, 0, 100, 17], [0, 100, 0, 0], [7, 8, 9, 0]])
    expect run_command("apply canvas blur:1 --select 1,0,4,1 --view 1,0,4,1")
      == previewed(blurred, x: 1)

    expect run_command("undo canvas") == CommandResult { stdout: "undone\n" } and canvas_is(layer)
  })
}

test "--lock-alpha softens a shape's colors and keeps its outline" with scenarios {
  with_canvas(layer, () => {
    expect run_command("plan canvas blur:1 --lock-alpha") == run_command("plan canvas blur:1")
    softened = strip(:rgb_alpha, 100, [
      [67, 0, 33, 100],
      [67, 0, 33, 50],
      [67, 0, 33, 0],
      [0, 100, 0, 0],
      [7, 8, 9, 0],
    ])
    expect run_command("apply canvas blur:1 blur:1 --lock-alpha --view 0,0,5,1")
      == previewed(softened)
  })
}

test "--lock-alpha has no effect without an alpha channel" with scenarios {
  image = noise(4, 3, 255, kind: each(Kind.pgm, Kind.ppm, Kind.gray, Kind.rgb))
  with_canvas(image, () => {
    expect result_of(image, "blur:1 --lock-alpha") == image.filtered([:blur(1)])
  })
}

test "a gray layer of 16 bits is sharpened, and its preview has the plain header" with scenarios {
  header = "P7\n# a layer\nTUPLTYPE GRAYSCALE_ALPHA\nMAXVAL 30000\n\nDEPTH 2\nHEIGHT 1\nWIDTH 3\n"
  with_empty_disk(() => {
    write_file("canvas", concat([header, "ENDHDR\nAAu0  '", [16, 112, 0, 0, 0]]))
    sharpened = strip(:gray_alpha, 30000, [[12235, 30000], [24956, 10000], [0, 0]])
    expect run_command("apply canvas sharpen:1:50 invert --view 0,0,3,1") == previewed(sharpened)
  })
}

test "color under clear pixels never shows" (
  size: (Side, Side),
  seed: u8,
  any_stack: AnyStack,
  selected: AnyRect,
) with scenarios {
  kind = each(Kind.gray_alpha, Kind.rgb_alpha)
  (image, other) = (noise(size.0, size.1, 255, seed, kind), noise(12, 12, 255, seed +% 1, kind))
  words = any_stack.map(filter => filter.filter().text()).join(" ")
  options = "{each("", "--lock-alpha")} {each("", "--feather 2")}"
  job = "{words} --select 0,0,1,1 --select={selected.rect()} --tile 5 {options}"
  with_empty_disk(() => {
    expect result_of(image, job).hiding(other) == result_of(image.hiding(other), job).hiding(other)
  })
}

test "with --lock-alpha, or with no blur, no alpha changes" (seed: u8, any_stack: AnyStack)
    with scenarios {
  image = noise(7, 6, 255, seed, each(Kind.gray_alpha, Kind.rgb_alpha))
  words = any_stack.map(filter => filter.filter().text()).join(" ")
  job = each("{words} --lock-alpha", words.replace("blur", "sharpen"))
  with_canvas(image, () => {
    after = result_of(image, "{job} --tile 5 {each("", "--select 1,1,9,9 --feather 2")}")
    for y in 0..6 {
      for x in 0..7 { expect after.alpha(x, y) == image.alpha(x, y) }
    }
  })
}

test "any channel above the maximum fails the job, even under a clear pixel" with scenarios {
  var image = layer
  image.rows[0][each(16..20)] = 101
  with_canvas(image, () => {
    expect run_command("apply canvas invert")
      == refused("\"canvas\": a pixel is above the file's maximum value")
    expect canvas_is(image)
  })
}

test "a blur that fails on a hidden color leaves nothing to undo" with scenarios {
  image = strip(:gray_alpha, 100, [[50, 100], [101, 0]])
  with_canvas(image, () => {
    expect run_command("apply canvas blur:1")
      == refused("\"canvas\": a pixel is above the file's maximum value")
    expect canvas_is(image)
    expect run_command("undo canvas") == refused("there's nothing to undo") and canvas_is(image)
  })
}
