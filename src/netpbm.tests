import system { FakeDisk }
import ./model { AnyImage, AnyRect }
import ./patch { Patch }

with Fs, Disk, FileInfo, FileControl = FakeDisk.new()

fn read_whole(bytes: [u8]) -> List<List<u16>> {
  io.save("image", bytes)
  file = io.open("image")
  layout = read_layout(file)
  layout.read_area(file, layout.bounds()).channels[0].rows
}

test "a header may have comments and any blanks, but only one after its last number" {
  long_comment = "#".repeat(9000)
  header =
    each("P5 2 1 255 ", "P5\r\n# 7 7\n\t2#\n01\n255# last\n", "P5\n{long_comment}\n2 1\n99\n")
  expect read_whole("{header} #and more") == [[32, 35]]
}

test "a pixel of 16 bits has its high byte first" {
  expect read_whole(concat(["P5 2 1 256\n", [1, 0, 0, 1]])) == [[256, 1]]
}

test "a damaged file is refused" {
  expect read_whole(
    each("P2 1 1 255\n0", "P51 1 255\na", "P5 -1 1 255\na", "P5 1x1 255\na")
  ) fails Damaged { problem: :not_pgm, .. }
  expect read_whole(each("P5 0 1 255\n", "P5 1 99999999999999999999 255\n")) fails Damaged {
    problem: :bad_size,
    ..,
  }

  expect read_whole(each("P5 1 1 0\na", "P5 1 1 65536\naa")) fails Damaged {
    problem: :bad_white,
    ..,
  }

  expect read_whole(
    each("", "P5 1 1 255", "P5 1 1 256\na", "P5 1000000000 1000000000 65535\n")
  ) fails Damaged { problem: :cut_short, .. }
  expect read_whole("P5 1 1 96\na") fails Damaged { problem: :too_bright, .. }
}

test "no damage makes the reader panic" (sample: AnyImage, position: u8, new_byte: u8?) {
  var bytes = sample.image().pgm()
  at = position % min(bytes.size, 16)
  if new_byte is some(byte) { bytes[at] = byte } else { bytes.truncate(at) }
  _ = read_whole(bytes) catch Damaged(_) { [] }
}

test "writing a patch changes just its own pixels" (sample: AnyImage, any_area: AnyRect) {
  image = sample.image()
  expect read_whole(image.pgm()) == image.rows

  file = io.open_to_write("image")
  layout = read_layout(file)
  area = any_area.rect().overlap(layout.bounds()) else return
  var patch = Patch.black(area), expected = copy image
  for y in area.top..area.bottom {
    for x in area.left..area.right {
      expected.rows[y][x] = image.white - image.rows[y][x]
      patch.set(x, y, expected.rows[y][x])
    }
  }

  layout.write_picture(file, Picture(area, [patch]))
  expect file.read_all() == expected.pgm()
  expect layout.read_area(file, area).channels == [patch]
}

test "a pixel's channels are together in the file, and apart in a picture" {
  io.save("image", "-abcdefghijkl")
  file = io.open_to_write("image")
  layout = Layout { width: 2, height: 2, white: 255, header_size: 1, depth: 3 }
  right = layout.read_area(file, Rect { left: 1, top: 0, right: 2, bottom: 2 })
  expect right.channels.map(patch => patch.rows) == [[[100], [106]], [[101], [107]], [[102], [108]]]

  top = Picture.of_rows(Rect.of_size(2, 1), [[[65, 68]], [[66, 69]], [[67, 70]]])
  layout.write_picture(file, top)
  expect file.read_all() == "-ABCDEFghijkl".bytes
}
