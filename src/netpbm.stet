// Binary PGM files (P5), read and written a rectangle at a time.
import io
import ./geometry { Length, Rect, is_in, max_length }
import ./patch { Patch }
import ./writes { has_written, writes_agree_with }

pub table Problem | message: LogLine {
  not_pgm         | "not a binary PGM file (P5)"
  bad_size        | "the width and the height must be from 1 to 1,000,000,000"
  bad_white       | "the maximum value must be from 1 to 65,535"
  cut_short       | "the file ends too soon"
  too_bright      | "a pixel is above the file's maximum value"
}

pub data Damaged { name: Text, problem: Problem }

pub Damaged is Shown {
  fn text(self) -> LogLine { "{@name}: {@problem.message}" }
}

// Where a file keeps its pixels. `white` is the value that PGM calls maxval.
pub data Layout { width: Length, height: Length, white: u16, header_size: Size }

pub fn Layout.bounds(self) -> Rect { Rect.of_size(@width, @height) }

pub fn Layout.pixel_size(self) -> Int {
  if @white < 256 { 1 } else { 2 }
}

pub fn Layout.offset(self, x: Int, y: Int) -> Int {
  @header_size + (y * @width + x) * @pixel_size()
}

// The pixel at a position in a file's bytes, or -1 if the file is too short for it.
pub spec fn Layout.pixel_in(self, contents: [u8], x: Int, y: Int) -> Int {
  @pixel_at(contents, @position(x, y))
}

// Rows follow the header with no gaps. A pixel takes one byte, or two with the high one first.
pub spec fn Layout.position(self, x: Int, y: Int) -> Int {
  if @white <= 255 { @header_size + y * @width + x } else { @header_size + 2 * (y * @width + x) }
}

spec fn Layout.pixel_at(self, bytes: [u8], at: Int) -> Int {
  if @white <= 255 {
    if 0 <= at < bytes.size { bytes[at] } else { -1 }
  } else {
    if 0 <= at < bytes.size - 1 { 256 * bytes[at] + bytes[at + 1] } else { -1 }
  }
}

// True if a file with these bytes has the patch's pixels, in the patch's place.
pub spec fn Layout.shows(self, contents: [u8], patch: Patch) -> Bool {
  every y in patch.area.top..patch.area.bottom {
    every x in patch.area.left..patch.area.right { @pixel_in(contents, x, y) == patch.pixel(x, y) }
  }
}

// True if this byte of the file is one of that pixel's.
pub spec fn Layout.is_byte_of(self, at: Int, x: Int, y: Int) -> Bool {
  @position(x, y) <= at < @position(x + 1, y)
}

pub spec fn Layout.has_written_pixel(self, x: Int, y: Int) -> Bool {
  has_written(@position(x, y), @position(x + 1, y))
}

// Reads a header in pieces, since its comments may be of any length.
type HeaderReader { position: Size = 0, chunk: List<u8> = [], chunk_start: Size = 0 }

fn HeaderReader.next(edit self, file: io.File) -> u8 {
  if @position == @chunk_start + @chunk.size {
    (@chunk, @chunk_start) = (List.filled(4096, u8(0)), @position)
    @chunk.truncate(file.read_at(@position, edit @chunk))
  }

  byte = @chunk.get(@position - @chunk_start) else fail damaged(file, :cut_short)
  @position += 1
  byte
}

// A comment counts as the line break that ends it.
fn HeaderReader.next_outside_comments(edit self, file: io.File) -> u8 {
  var byte = @next(file)
  if byte == '#' {
    while byte is not '\n' | '\r' { byte = @next(file) }
  }

  byte
}

// Reads a number from 1 to `most`, and the one blank that follows it.
fn HeaderReader.number(edit self, file: io.File, most: Length, out_of_range: Problem) -> Length {
  var byte = @next_outside_comments(file), number = 0
  while byte.is_space() { byte = @next_outside_comments(file) }
  while byte.to_digit(10) is some(digit) {
    number = number * 10 + digit
    if number > most { fail damaged(file, out_of_range) }
    byte = @next_outside_comments(file)
  }

  if not byte.is_space() { fail damaged(file, :not_pgm) }
  Length.of(number) else fail damaged(file, out_of_range)
}

fn damaged(file: io.File, problem: Problem) -> Damaged { Damaged { name: file.name, problem } }

// Reads a file's header, and checks that the file is long enough for all of its pixels.
pub fn read_layout(file: io.File) -> Layout {
  var header = HeaderReader {}
  if header.next(file) != 'P'
      or header.next(file) != '5'
      or not header.next_outside_comments(file).is_space() {
    fail damaged(file, :not_pgm)
  }

  width = header.number(file, max_length, :bad_size)
  height = header.number(file, max_length, :bad_size)
  white = u16(header.number(file, 65535, :bad_white))
  layout = Layout { width, height, white, header_size: header.position }
  if file.size() < layout.offset(0, height) { fail damaged(file, :cut_short) }
  layout
}

fn Layout.decode_row(self, bytes: [u8]) -> List<u16> {
  claim result.size == bytes.size / @pixel_size()
  claim every x in 0..result.size { result[x] == @pixel_at(bytes, x * @pixel_size()) }

  if @pixel_size() == 1 { return bytes.map(byte => u16(byte)) }
  List.filled_by(bytes.size / 2, x => u16(bytes[2 * x]) * 256 + bytes[2 * x + 1])
}

pub fn Layout.encode_row(self, row: [u16]) -> List<u8> {
  claim result.size == row.size * @pixel_size()
  claim every x in 0..row.size { row[x] == @pixel_at(result, x * @pixel_size()) }

  if @pixel_size() == 1 { return row.map(pixel => u8(pixel)) }
  var bytes = List.filled(2 * row.size, u8(0))
  for x, pixel in row {
    (bytes[2 * x], bytes[2 * x + 1]) = (u8(pixel / 256), u8(pixel % 256))
  }

  bytes
}

pub fn Layout.read_area(self, file: io.File, area: Rect) -> Patch {
  require @bounds().covers(area)
  claim never uses files except [files.read]
  claim if succeeds { result.area == area and @bounds().covers(area) }
  claim every contents: List<u8> {
    if succeeds and io.holds(file.name, contents) { @shows(contents, result) }
  }

  var rows = List<List<u16>>(), bytes = List.filled(area.width() * @pixel_size(), u8(0))
  rows.reserve(area.height())
  for y in area.top..area.bottom {
    invariant rows.size == y - area.top and bytes.size == (area.right - area.left) * @pixel_size()
    invariant every contents: List<u8> {
      if io.holds(file.name, contents) {
        every j in 0..rows.size {
          every i in 0..rows[j].size {
            rows[j][i] == @pixel_in(contents, area.left + i, area.top + j)
          }
        }
      }
    }

    if file.read_at(@offset(area.left, y), edit bytes) < bytes.size {
      fail damaged(file, :cut_short)
    }

    row = @decode_row(bytes)
    if row.count(pixel => pixel > @white) > 0 { fail damaged(file, :too_bright) }
    rows.push(row)
  }

  Patch(area, rows)
}

pub fn Layout.write_patch(self, file: io.File, patch: Patch) {
  require @bounds().covers(patch.area)

  // It writes to no other file, and to no byte but those of the patch's own pixels.
  claim before io.File.write_at(to, at, bytes) {
    to.name == file.name and any y in patch.area.top..patch.area.bottom {
      at == @position(patch.area.left, y) and at + bytes.size == @position(patch.area.right, y)
    }
  }

  // It writes all of those, and they then show the patch.
  claim every x: Int, y: Int {
    if succeeds and is_in(patch.area, x, y) { @has_written_pixel(x, y) }
  }

  claim every contents: List<u8> {
    if succeeds and @shows(contents, patch) { writes_agree_with(file.name, contents) }
  }

  for y, row in patch.rows {
    invariant every i: Int, j: Int {
      if is_in(patch.area, i, j) and j < patch.area.top + y { @has_written_pixel(i, j) }
    }

    (at, bytes) = (@offset(patch.area.left, patch.area.top + y), @encode_row(row))
    prove every contents: List<u8> {
      if @shows(contents, patch) { appears_at(contents, bytes, at) }
    } by {
      row_appears(self, contents, patch, patch.area.top + y, bytes)
    }

    file.write_at(at, bytes)
  }
}

// There's only one way to write a row's pixels.
proof fn row_appears(layout: Layout, contents: [u8], patch: Patch, y: Int, bytes: [u8]) {
  spec row = patch.rows[y - patch.area.top]
  spec size = layout.pixel_size()

  require patch.area.top <= y < patch.area.bottom, layout.shows(contents, patch)
  require bytes.size == row.size * size
  require every x in 0..row.size { row[x] == layout.pixel_at(bytes, x * size) }

  claim appears_at(contents, bytes, layout.position(patch.area.left, y))

  at = layout.position(patch.area.left, y)
  prove every k in 0..bytes.size { contents.get(at + k) == bytes[k] } by {
    x = if layout.white <= 255 { k } else { k / 2 }
    prove layout.pixel_in(contents, patch.area.left + x, y) == patch.pixel(patch.area.left + x, y)
  }
}

// Returns the header that an area would have as a PGM file of its own.
pub fn Layout.header_for(self, area: Rect) -> Text {
  "P5\n{area.width()} {area.height()}\n{@white}\n"
}
