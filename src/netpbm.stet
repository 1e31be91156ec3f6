// Binary PGM (P5), PPM (P6) and PAM (P7) files, read and written a rectangle at a time.
part pam

import io
import ./cancel
import ./geometry { Length, Rect, is_in, max_length }
import ./picture { ChannelCount, Picture }
import ./writes { has_written, writes_agree_with }

pub type Problem =
  | not_pgm
  | not_ppm
  | not_pam
  | not_canvas
  | bad_size
  | bad_white
  | cut_short
  | too_bright
  | bad_tuple_type(word: Text)
  | wrong_depth
  | unknown_line(word: Text)
  | repeated_line(keyword: Text)
  | missing_line(keyword: Text)
  | overfull_line(keyword: Text)

fn Problem.message(self) -> LogLine {
  match self {
    :not_pgm => "not a binary PGM file (P5)"
    :not_ppm => "not a binary PPM file (P6)"
    :not_pam => "the first line of a PAM file must be just P7"
    :not_canvas => "not a binary PGM file (P5), PPM file (P6) or PAM file (P7)"
    :bad_size => "the width and the height must be from 1 to 1,000,000,000"
    :bad_white => "the maximum value must be from 1 to 65,535"
    :cut_short => "the file ends too soon"
    :too_bright => "a pixel is above the file's maximum value"
    :bad_tuple_type(word) =>
      "TUPLTYPE must be GRAYSCALE, GRAYSCALE_ALPHA, RGB or RGB_ALPHA, and not {word}"
    :wrong_depth => "DEPTH must be 1, 2, 3 or 4, to match TUPLTYPE"
    :unknown_line(word) => "the header has an unknown line before ENDHDR, which starts {word}"
    :repeated_line(keyword) => "the header has more than one {keyword} line"
    :missing_line(keyword) => "the header has no {keyword} line"
    :overfull_line(keyword) => "the header's {keyword} line has something extra at its end"
  }
}

pub data Damaged { name: Text, problem: Problem }

pub Damaged is Shown {
  fn text(self) -> LogLine { "{@name}: {@problem.message()}" }
}

// `malformed` is the problem with a file that doesn't look like one of this format.
pub table Format | digit: u8 | malformed: Problem {
  pgm            | '5'       | :not_pgm
  ppm            | '6'       | :not_ppm
  pam            | '7'       | :not_pam
}

// Where a file keeps its pixels. `white` is the value that the formats call maxval, and `depth` is
// how many channels a pixel has.
pub data Layout {
  width: Length,
  height: Length,
  white: u16,
  header_size: Size,
  format: Format = :pgm,
  depth: ChannelCount = 1,
}

pub fn Layout.bounds(self) -> Rect { Rect.of_size(@width, @height) }

// A sample is one channel of one pixel.
fn Layout.sample_size(self) -> Int {
  if @white < 256 { 1 } else { 2 }
}

pub fn Layout.pixel_size(self) -> Int { @depth * @sample_size() }

pub fn Layout.offset(self, x: Int, y: Int) -> Int {
  claim result == @position(x, y)

  @header_size + (y * @width + x) * @pixel_size()
}

// A pixel's channel in a file's bytes, or -1 if the file is too short for it.
pub spec fn Layout.sample_in(self, contents: [u8], channel: Int, x: Int, y: Int) -> Int {
  @sample_at(contents, @position(x, y) + if @white <= 255 { channel } else { 2 * channel })
}

// Rows follow the header with no gaps, and a pixel's channels are together.
pub spec fn Layout.position(self, x: Int, y: Int) -> Int {
  samples = (y * @width + x) * @depth
  if @white <= 255 { @header_size + samples } else { @header_size + 2 * samples }
}

// A sample takes one byte, or two with the high one first.
spec fn Layout.sample_at(self, bytes: [u8], at: Int) -> Int {
  if @white <= 255 {
    if 0 <= at < bytes.size { bytes[at] } else { -1 }
  } else {
    if 0 <= at < bytes.size - 1 { 256 * bytes[at] + bytes[at + 1] } else { -1 }
  }
}

// True if a file with these bytes has the picture's pixels, in the picture's place.
pub spec fn Layout.shows(self, contents: [u8], picture: Picture) -> Bool {
  picture.channels.size == @depth and every channel in 0..@depth {
    every y in picture.area.top..picture.area.bottom {
      every x in picture.area.left..picture.area.right {
        @sample_in(contents, channel, x, y) == picture.sample(channel, x, y)
      }
    }
  }
}

// True if this byte of the file is one of that pixel's.
pub spec fn Layout.is_byte_of(self, at: Int, x: Int, y: Int) -> Bool {
  @position(x, y) <= at < @position(x + 1, y)
}

pub spec fn Layout.has_written_pixel(self, x: Int, y: Int) -> Bool {
  has_written(@position(x, y), @position(x + 1, y))
}

// Reads a header in pieces, since its comments may be of any length.
type HeaderReader {
  format: Format = :pgm,
  position: Size = 0,
  chunk: List<u8> = [],
  chunk_start: Size = 0,
}

fn HeaderReader.next(edit self, file: io.File) -> u8 {
  if @position == @chunk_start + @chunk.size {
    (@chunk, @chunk_start) = (List.filled(4096, u8(0)), @position)
    @chunk.truncate(file.read_at(@position, edit @chunk))
  }

  byte = @chunk.get(@position - @chunk_start) else fail damaged(file, :cut_short)
  @position += 1
  byte
}

// A comment counts as the line break that ends it.
fn HeaderReader.next_outside_comments(edit self, file: io.File) -> u8 {
  var byte = @next(file)
  if byte == '#' {
    while byte is not '\n' | '\r' { byte = @next(file) }
  }

  byte
}

// Reads a number from 1 to `most`, and the one blank that follows it.
fn HeaderReader.number(edit self, file: io.File, most: Length, out_of_range: Problem) -> Length {
  var byte = @next_outside_comments(file), number = 0
  while byte.is_space() { byte = @next_outside_comments(file) }
  while byte.to_digit(10) is some(digit) {
    number = number * 10 + digit
    if number > most { fail damaged(file, out_of_range) }
    byte = @next_outside_comments(file)
  }

  if not byte.is_space() { fail damaged(file, @format.malformed) }
  Length.of(number) else fail damaged(file, out_of_range)
}

fn damaged(file: io.File, problem: Problem) -> Damaged { Damaged { name: file.name, problem } }

// Reads the rest of a PGM or PPM header, after its first two bytes.
fn HeaderReader.plain_layout(edit self, file: io.File, depth: ChannelCount) -> Layout {
  if not @next_outside_comments(file).is_space() { fail damaged(file, @format.malformed) }

  width = @number(file, max_length, :bad_size)
  height = @number(file, max_length, :bad_size)
  white = u16(@number(file, 65535, :bad_white))
  Layout { width, height, white, header_size: @position, format: @format, depth }
}

// Reads the header of a file in any format, or in `only` that one, and checks that the file is long
// enough for all of its pixels.
pub fn read_layout(file: io.File, only: Format? = none) -> Layout {
  unknown = damaged(file, only?.malformed else :not_canvas)
  var header = HeaderReader {}
  if header.next(file) != 'P' { fail unknown }

  digit = header.next(file)
  header.format = Format.all.first_where(format => format.digit == digit) else fail unknown
  if only is some(format) and format != header.format { fail unknown }

  layout = match header.format {
    :pgm => header.plain_layout(file, 1)
    :ppm => header.plain_layout(file, 3)
    :pam => header.pam_layout(file)
  }

  if file.size() < layout.offset(0, layout.height) { fail damaged(file, :cut_short) }
  layout
}

fn Layout.decode_samples(self, bytes: [u8]) -> List<u16> {
  claim result.size == bytes.size / @sample_size()
  claim every i in 0..result.size { result[i] == @sample_at(bytes, i * @sample_size()) }

  if @sample_size() == 1 { return bytes.map(byte => u16(byte)) }
  List.filled_by(bytes.size / 2, i => u16(bytes[2 * i]) * 256 + bytes[2 * i + 1])
}

fn Layout.encode_samples(self, samples: [u16]) -> List<u8> {
  claim result.size == samples.size * @sample_size()
  claim every i in 0..samples.size { samples[i] == @sample_at(result, i * @sample_size()) }

  if @sample_size() == 1 { return samples.map(sample => u8(sample)) }
  var bytes = List.filled(2 * samples.size, u8(0))
  for i, sample in samples {
    (bytes[2 * i], bytes[2 * i + 1]) = (u8(sample / 256), u8(sample % 256))
  }

  bytes
}

// Adds a row of a file's samples to each channel's rows.
fn deal_row(edit planes: [List<List<u16>>], take samples: List<u16>) {
  depth = planes.size
  if depth == 1 { return planes[0].push(samples) }
  for channel in 0..depth {
    planes[channel].push(List.filled_by(samples.size / depth, i => samples[i * depth + channel]))
  }
}

// True if these bytes are all the samples of a picture's row, pixel by pixel.
spec fn Layout.is_row(self, bytes: [u8], picture: Picture, y: Int) -> Bool {
  count = (picture.area.right - picture.area.left) * @depth
  bytes.size == count * @sample_size() and every i in 0..count {
    @sample_at(bytes, i * @sample_size())
      == picture.sample(i % @depth, picture.area.left + i / @depth, y)
  }
}

pub fn Layout.encode_row(self, picture: Picture, y: Int) -> List<u8> {
  require picture.channels.size == @depth, picture.area.top <= y < picture.area.bottom
  claim @is_row(result, picture, y)

  j = y - picture.area.top
  if @depth == 1 { return @encode_samples(picture.channels[0].rows[j]) }

  var samples = List.filled(picture.area.width() * @depth, u16(0))
  for channel, patch in picture.channels {
    for i, sample in patch.rows[j] {
      invariant every k in 0..samples.size {
        if k % @depth < channel or (k % @depth == channel and k / @depth < i) {
          samples[k] == picture.channels[k % @depth].rows[j][k / @depth]
        }
      }

      samples[i * @depth + channel] = sample
    }
  }

  @encode_samples(samples)
}

pub fn Layout.read_area(self, file: io.File, area: Rect) -> Picture {
  require @bounds().covers(area)
  claim never uses files except [files.read]
  claim if succeeds { result.area == area and @bounds().covers(area) }
  claim if succeeds { result.channels.size == @depth }
  claim every contents: List<u8> {
    if succeeds and io.holds(file.name, contents) { @shows(contents, result) }
  }

  var planes = List.filled(@depth, List<List<u16>>())
  var bytes = List.filled(area.width() * @pixel_size(), u8(0))
  for edit rows in planes { rows.reserve(area.height()) }
  for y in area.top..area.bottom {
    invariant planes.size == @depth and every rows in planes { rows.size == y - area.top }
    invariant bytes.size == (area.right - area.left) * @pixel_size()
    invariant every contents: List<u8> {
      if io.holds(file.name, contents) {
        every channel, rows in planes {
          every j in 0..rows.size {
            every i in 0..rows[j].size {
              rows[j][i] == @sample_in(contents, channel, area.left + i, area.top + j)
            }
          }
        }
      }
    }

    cancel.check_at_row(y)
    if file.read_at(@offset(area.left, y), edit bytes) < bytes.size {
      fail damaged(file, :cut_short)
    }

    samples = @decode_samples(bytes)
    if samples.count(sample => sample > @white) > 0 { fail damaged(file, :too_bright) }
    deal_row(edit planes, samples)
  }

  Picture.of_rows(area, planes)
}

pub fn Layout.write_picture(self, file: io.File, picture: Picture) {
  require @bounds().covers(picture.area)

  // It writes to no other file, and to no byte but those of the picture's own pixels.
  claim before io.File.write_at(to, at, bytes) {
    to.name == file.name and any y in picture.area.top..picture.area.bottom {
      at == @position(picture.area.left, y) and at + bytes.size == @position(picture.area.right, y)
    }
  }

  // It writes all of those, and they then show the picture.
  claim every x: Int, y: Int {
    if succeeds and is_in(picture.area, x, y) { @has_written_pixel(x, y) }
  }

  claim every contents: List<u8> {
    if succeeds and @shows(contents, picture) { writes_agree_with(file.name, contents) }
  }

  for y in picture.area.top..picture.area.bottom {
    invariant every i: Int, j: Int {
      if is_in(picture.area, i, j) and j < y { @has_written_pixel(i, j) }
    }

    cancel.check_at_row(y)
    (at, bytes) = (@offset(picture.area.left, y), @encode_row(picture, y))
    prove every contents: List<u8> {
      if @shows(contents, picture) { appears_at(contents, bytes, at) }
    } by {
      row_appears(self, contents, picture, y, bytes)
    }

    file.write_at(at, bytes)
  }
}

// There's only one way to write a row's pixels.
proof fn row_appears(layout: Layout, contents: [u8], picture: Picture, y: Int, bytes: [u8]) {
  require picture.area.top <= y < picture.area.bottom, layout.shows(contents, picture)
  require layout.is_row(bytes, picture, y)

  claim appears_at(contents, bytes, layout.position(picture.area.left, y))

  at = layout.position(picture.area.left, y)
  prove every k in 0..bytes.size { contents.get(at + k) == bytes[k] } by {
    i = if layout.white <= 255 { k } else { k / 2 }
    (channel, x) = (i % layout.depth, picture.area.left + i / layout.depth)
    prove layout.sample_in(contents, channel, x, y) == picture.sample(channel, x, y)
  }
}

// Returns the header that an area would have as a file of its own, in the same format.
pub fn Layout.header_for(self, area: Rect) -> Text {
  if @format is :pam { return @pam_header_for(area) }
  "P{Char(@format.digit)}\n{area.width()} {area.height()}\n{@white}\n"
}
