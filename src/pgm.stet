// Binary PGM files (P5), read and written a rectangle at a time.
import io
import ./geometry { Length, Rect, max_length }
import ./patch { Patch }

pub table Problem | message: LogLine {
  not_pgm         | "not a binary PGM file (P5)"
  bad_size        | "the width and the height must be from 1 to 1,000,000,000"
  bad_white       | "the maximum value must be from 1 to 65,535"
  cut_short       | "the file ends too soon"
  too_bright      | "a pixel is above the file's maximum value"
}

pub data Damaged { name: Text, problem: Problem }

pub Damaged is Shown {
  fn text(self) -> LogLine { "{@name}: {@problem.message}" }
}

// Where a file keeps its pixels. `white` is the value that PGM calls maxval.
pub data Layout { width: Length, height: Length, white: u16, header_size: Size }

pub fn Layout.bounds(self) -> Rect { Rect.of_size(@width, @height) }

pub fn Layout.pixel_size(self) -> Int {
  if @white < 256 { 1 } else { 2 }
}

pub fn Layout.offset(self, x: Int, y: Int) -> Int {
  @header_size + (y * @width + x) * @pixel_size()
}

// Reads a header in pieces, since its comments may be of any length.
type HeaderReader { position: Size = 0, chunk: List<u8> = [], chunk_start: Size = 0 }

fn HeaderReader.next(edit self, file: io.File) -> u8 {
  if @position == @chunk_start + @chunk.size {
    (@chunk, @chunk_start) = (List.filled(4096, u8(0)), @position)
    @chunk.truncate(file.read_at(@position, edit @chunk))
  }

  byte = @chunk.get(@position - @chunk_start) else fail damaged(file, :cut_short)
  @position += 1
  byte
}

// A comment counts as the line break that ends it.
fn HeaderReader.next_outside_comments(edit self, file: io.File) -> u8 {
  var byte = @next(file)
  if byte == '#' {
    while byte is not '\n' | '\r' { byte = @next(file) }
  }

  byte
}

// Reads a number from 1 to `most`, and the one blank that follows it.
fn HeaderReader.number(edit self, file: io.File, most: Length, out_of_range: Problem) -> Length {
  var byte = @next_outside_comments(file), number = 0
  while byte.is_space() { byte = @next_outside_comments(file) }
  while byte.to_digit(10) is some(digit) {
    number = number * 10 + digit
    if number > most { fail damaged(file, out_of_range) }
    byte = @next_outside_comments(file)
  }

  if not byte.is_space() { fail damaged(file, :not_pgm) }
  Length.of(number) else fail damaged(file, out_of_range)
}

fn damaged(file: io.File, problem: Problem) -> Damaged { Damaged { name: file.name, problem } }

// Reads a file's header, and checks that the file is long enough for all of its pixels.
pub fn read_layout(file: io.File) -> Layout {
  var header = HeaderReader {}
  if header.next(file) != 'P'
      or header.next(file) != '5'
      or not header.next_outside_comments(file).is_space() {
    fail damaged(file, :not_pgm)
  }

  width = header.number(file, max_length, :bad_size)
  height = header.number(file, max_length, :bad_size)
  white = u16(header.number(file, 65535, :bad_white))
  layout = Layout { width, height, white, header_size: header.position }
  if file.size() < layout.offset(0, height) { fail damaged(file, :cut_short) }
  layout
}

fn Layout.decode_row(self, bytes: [u8]) -> List<u16> {
  if @pixel_size() == 1 { return bytes.map(byte => u16(byte)) }
  List.filled_by(bytes.size / 2, x => u16(bytes[2 * x]) * 256 + bytes[2 * x + 1])
}

pub fn Layout.encode_row(self, row: [u16]) -> List<u8> {
  if @pixel_size() == 1 { return row.map(pixel => u8(pixel)) }
  var bytes = List.filled(2 * row.size, u8(0))
  for x, pixel in row {
    (bytes[2 * x], bytes[2 * x + 1]) = (u8(pixel / 256), u8(pixel % 256))
  }

  bytes
}

pub fn Layout.read_area(self, file: io.File, area: Rect) -> Patch {
  require @bounds().covers(area)

  var rows = List<List<u16>>(), bytes = List.filled(area.width() * @pixel_size(), u8(0))
  rows.reserve(area.height())
  for y in area.top..area.bottom {
    if file.read_at(@offset(area.left, y), edit bytes) < bytes.size {
      fail damaged(file, :cut_short)
    }

    row = @decode_row(bytes)
    if row.count(pixel => pixel > @white) > 0 { fail damaged(file, :too_bright) }
    rows.push(row)
  }

  Patch(area, rows)
}

pub fn Layout.write_patch(self, file: io.File, patch: Patch) {
  require @bounds().covers(patch.area)

  for y, row in patch.rows {
    file.write_at(@offset(patch.area.left, patch.area.top + y), @encode_row(row))
  }
}

// Returns the header that an area would have as a PGM file of its own.
pub fn Layout.header_for(self, area: Rect) -> Text {
  "P5\n{area.width()} {area.height()}\n{@white}\n"
}
