import system { FakeDisk }
import ./model { AnyImage, AnyRect }

with Fs, Disk, FileInfo, FileControl = FakeDisk.new()

fn read_picture(bytes: [u8], only: Format? = none) -> Picture {
  io.save("image", bytes)
  file = io.open("image")
  layout = read_layout(file, only)
  layout.read_area(file, layout.bounds())
}

// Returns the rows of each channel in turn.
fn read_whole(bytes: [u8], only: Format? = none) -> List<List<u16>> {
  read_picture(bytes, only).channels.flat_map(patch => patch.rows)
}

test "a header may have comments and any blanks, but only one after its last number" {
  long_comment = "#".repeat(9000)
  header =
    each("P5 2 1 255 ", "P5\r\n# 7 7\n\t2#\n01\n255# last\n", "P5\n{long_comment}\n2 1\n99\n")
  expect read_whole("{header} #and more") == [[32, 35]]
}

test "a pixel of 16 bits has its high byte first" {
  expect read_whole(concat(["P5 2 1 256\n", [1, 0, 0, 1]])) == [[256, 1]]
}

test "a damaged file is refused" {
  expect read_whole(
    each("P2 1 1 255\n0", "P51 1 255\na", "P5 -1 1 255\na", "P5 1x1 255\na"),
    only: :pgm,
  ) fails Damaged { problem: :not_pgm, .. }
  expect read_whole(each("P5 0 1 255\n", "P5 1 99999999999999999999 255\n")) fails Damaged {
    problem: :bad_size,
    ..,
  }

  expect read_whole(each("P5 1 1 0\na", "P5 1 1 65536\naa")) fails Damaged {
    problem: :bad_white,
    ..,
  }

  expect read_whole(
    each("", "P5 1 1 255", "P5 1 1 256\na", "P5 1000000000 1000000000 65535\n")
  ) fails Damaged { problem: :cut_short, .. }
  expect read_whole("P5 1 1 96\na") fails Damaged { problem: :too_bright, .. }
}

test "a PPM has a header like a PGM's, and is refused for the same faults" {
  expect read_whole("P6 # mine\n2 1\t255\nabcdef tail") == [[97, 100], [98, 101], [99, 102]]

  (bytes, problem) = each(
    ("P3 1 1 255\n0 0 0", Problem.not_canvas),
    ("P61 1 255\nabc", Problem.not_ppm),
    ("P6 1x1 255\nabc", Problem.not_ppm),
    ("P6 1 1 255\nab", Problem.cut_short),
    ("P6 1 1 256\nabcde", Problem.cut_short),
    ("P6 1000000000 1000000000 65535\n", Problem.cut_short),
    ("P6 1 1 98\nabc", Problem.too_bright),
  )

  expect problem_in(bytes) == problem
}

fn problem_in(bytes: [u8]) -> Problem? {
  _ = read_whole(bytes) catch Damaged(e) { return e.problem }
  none
}

test "no damage makes the reader panic" (sample: AnyImage, position: u8, new_byte: u8?) {
  var bytes = sample.image().file()
  at = position % min(bytes.size, max(sample.image().header().size, 16))
  if new_byte is some(byte) { bytes[at] = byte } else { bytes.truncate(at) }
  _ = read_whole(bytes) catch Damaged(_) { [] }
}

test "writing a picture changes just its own pixels" (sample: AnyImage, any_area: AnyRect) {
  image = sample.image()
  expect read_picture(image.file()) == image.picture(Rect.of_size(sample.width, sample.height))

  file = io.open_to_write("image")
  layout = read_layout(file)
  area = any_area.rect().overlap(layout.bounds()) else return
  var expected = copy image
  for y in area.top..area.bottom {
    for x in area.left..area.right {
      expected.set(x, y, image.pixel(x, y).map(value => image.white - value))
    }
  }

  layout.write_picture(file, expected.picture(area))
  expect file.read_all() == expected.file()
  expect layout.read_area(file, area) == expected.picture(area)
}

test "a pixel's channels are together in the file, and apart in a picture" {
  io.save("image", "-abcdefghijkl")
  file = io.open_to_write("image")
  layout = Layout { width: 2, height: 2, white: 255, header_size: 1, depth: 3 }
  right = layout.read_area(file, Rect { left: 1, top: 0, right: 2, bottom: 2 })
  expect right.channels.map(patch => patch.rows) == [[[100], [106]], [[101], [107]], [[102], [108]]]

  top = Picture.of_rows(Rect.of_size(2, 1), [[[65, 68]], [[66, 69]], [[67, 70]]])
  layout.write_picture(file, top)
  expect file.read_all() == "-ABCDEFghijkl".bytes
}
