import random
import system { FakeDisk }
import ./model { AnyImage, AnyRect }

with Fs, Disk, FileInfo, FileControl = FakeDisk.new()

fn read_picture(bytes: [u8], only: Format? = none) -> Picture {
  io.save("image", bytes)
  file = io.open("image")
  layout = read_layout(file, only)
  layout.read_area(file, layout.bounds())
}

// Returns the rows of each channel in turn.
fn read_whole(bytes: [u8], only: Format? = none) -> List<List<u16>> {
  read_picture(bytes, only).channels.flat_map(patch => patch.rows)
}

test "a header may have comments and any blanks, but only one after its last number" {
  long_comment = "#".repeat(9000)
  header =
    each("P5 2 1 255 ", "P5\r\n# 7 7\n\t2#\n01\n255# last\n", "P5\n{long_comment}\n2 1\n99\n")
  expect read_whole("{header} #and more") == [[32, 35]]
}

test "a pixel of 16 bits has its high byte first" {
  expect read_whole(concat(["P5 2 1 256\n", [1, 0, 0, 1]])) == [[256, 1]]
}

test "a damaged file is refused" {
  expect read_whole(
    each("P2 1 1 255\n0", "P51 1 255\na", "P5 -1 1 255\na", "P5 1x1 255\na"),
    only: :pgm,
  ) fails Damaged { problem: :not_pgm, .. }
  expect read_whole(each("P5 0 1 255\n", "P5 1 99999999999999999999 255\n")) fails Damaged {
    problem: :bad_size,
    ..,
  }

  expect read_whole(each("P5 1 1 0\na", "P5 1 1 65536\naa")) fails Damaged {
    problem: :bad_white,
    ..,
  }

  expect read_whole(
    each("", "P5 1 1 255", "P5 1 1 256\na", "P5 1000000000 1000000000 65535\n")
  ) fails Damaged { problem: :cut_short, .. }
  expect read_whole("P5 1 1 96\na") fails Damaged { problem: :too_bright, .. }
}

test "a PPM has a header like a PGM's, and is refused for the same faults" {
  expect read_whole("P6 # mine\n2 1\t255\nabcdef tail") == [[97, 100], [98, 101], [99, 102]]

  (bytes, problem) = each(
    ("P3 1 1 255\n0 0 0", Problem.not_canvas),
    ("P61 1 255\nabc", Problem.not_ppm),
    ("P6 1x1 255\nabc", Problem.not_ppm),
    ("P6 1 1 255\nab", Problem.cut_short),
    ("P6 1 1 256\nabcde", Problem.cut_short),
    ("P6 1000000000 1000000000 65535\n", Problem.cut_short),
    ("P6 1 1 98\nabc", Problem.too_bright),
  )

  expect problem_in(bytes) == problem
}

const pam_lines: List<Text> = ["WIDTH 2", "HEIGHT 1", "DEPTH 3", "MAXVAL 255", "TUPLTYPE RGB"]

// Its pixels look like more of the header.
fn pam_with(lines: [Text]) -> Text { "P7\n{lines.join("\n")}\nENDHDR\n\n# a\nbtail" }

test "a PAM's lines come in any order, with blank lines and comments between" (seed: u8) {
  var rng = random.new(seed)
  var lines = pam_lines + ["", " \t", "#", "# WIDTH 7", "#\rENDHDR", "#".repeat(9000)]
  rng.shuffle(edit lines)
  expect read_whole(pam_with(lines)) == [[10, 97], [35, 10], [32, 98]]
}

test "a PAM's words may have blanks around them, and its numbers leading zeros" {
  lines = " WIDTH\t{"0".repeat(99)}1 \r\nHEIGHT  1\n # a\nDEPTH 1\nMAXVAL 99\nTUPLTYPE GRAYSCALE"
  expect read_whole("P7\r\n{lines}\r\nENDHDR\r\na") == [[97]]
}

test "a PAM needs each of its lines, once" {
  at = each(0..5)
  keyword = pam_lines[at].cut(' ').0
  expect problem_in(pam_with(pam_lines + [pam_lines[at]])) == :repeated_line(keyword)
  expect problem_in(pam_with(pam_lines[..at] + pam_lines[at + 1..])) == :missing_line(keyword)
}

test "any other PAM is refused, and says what's wrong" {
  (right, wrong, problem) = each(
    ("P7\n", "P7 ", Problem.not_pam),
    ("P7\n", "P7 332\n", Problem.not_pam),
    ("WIDTH 2", "WIDTH 0", Problem.bad_size),
    ("WIDTH 2", "WIDTH +2", Problem.bad_size),
    ("WIDTH 2", "WIDTH\n2", Problem.bad_size),
    ("HEIGHT 1", "HEIGHT 99999999999999999999", Problem.bad_size),
    ("HEIGHT 1", "HEIGHT 1000000000", Problem.cut_short),
    ("MAXVAL 255", "MAXVAL 65536", Problem.bad_white),
    ("MAXVAL 255", "MAXVAL 97", Problem.too_bright),
    ("DEPTH 3", "DEPTH 4", Problem.wrong_depth),
    ("DEPTH 3", "DEPTH 5", Problem.wrong_depth),
    ("RGB", "GRAYSCALE", Problem.wrong_depth),
    ("RGB", "rgb", Problem.bad_tuple_type("rgb")),
    ("RGB", "RGB ALPHA", Problem.overfull_line("TUPLTYPE")),
    ("WIDTH 2", "WIDTH 2x", Problem.overfull_line("WIDTH")),
    ("WIDTH 2", "WIDTH 2 # two", Problem.overfull_line("WIDTH")),
    ("ENDHDR", "ENDHDR 1", Problem.overfull_line("ENDHDR")),
    ("WIDTH 2", "WIDTH2", Problem.unknown_line("WIDTH2")),
    ("ENDHDR", "GAMMA 2\nENDHDR", Problem.unknown_line("GAMMA")),
    ("ENDHDR", "", Problem.missing_line("ENDHDR")),
  )

  expect problem_in(pam_with(pam_lines).replace(right, wrong)) == problem
}

fn problem_in(bytes: [u8]) -> Problem? {
  _ = read_whole(bytes) catch Damaged(e) { return e.problem }
  none
}

test "no damage makes the reader panic" (sample: AnyImage, position: u8, new_byte: u8?) {
  var bytes = sample.image().file()
  at = position % min(bytes.size, max(sample.image().header().size, 16))
  if new_byte is some(byte) { bytes[at] = byte } else { bytes.truncate(at) }
  _ = read_whole(bytes) catch Damaged(_) { [] }
}

test "writing a picture changes just its own pixels" (sample: AnyImage, any_area: AnyRect) {
  image = sample.image()
  expect read_picture(image.file()) == image.picture(Rect.of_size(sample.width, sample.height))

  file = io.open_to_write("image")
  layout = read_layout(file)
  area = any_area.rect().overlap(layout.bounds()) else return
  var expected = copy image
  for y in area.top..area.bottom {
    for x in area.left..area.right {
      expected.set(x, y, image.pixel(x, y).map(value => image.white - value))
    }
  }

  layout.write_picture(file, expected.picture(area))
  expect file.read_all() == expected.file()
  expect layout.read_area(file, area) == expected.picture(area)
}

test "a pixel's channels are together in the file, and apart in a picture" {
  io.save("image", "-abcdefghijkl")
  file = io.open_to_write("image")
  layout = Layout { width: 2, height: 2, white: 255, header_size: 1, depth: 3 }
  right = layout.read_area(file, Rect { left: 1, top: 0, right: 2, bottom: 2 })
  expect right.channels.map(patch => patch.rows) == [[[100], [106]], [[101], [107]], [[102], [108]]]

  top = Picture.of_rows(Rect.of_size(2, 1), [[[65, 68]], [[66, 69]], [[67, 70]]])
  layout.write_picture(file, top)
  expect file.read_all() == "-ABCDEFghijkl".bytes
}
