// A slow, plain model that filters a whole image in one pass, and generated inputs to try it on.
// The expected pixels come from none of the program's code.
import random
import ./filters { Filter }
import ./geometry { Rect }
import ./picture { Picture }
import ./selection { Mask, Selection }

pub type Side = Int where 1 <= it <= 12
pub type SmallRadius = Int where 0 <= it <= 5

pub table Bits | white: u16 {
  one_bit      | 1
  eight_bits   | 255
  ten_bits     | 1023
  sixteen_bits | 65535
}

pub table Kind | channels: Int | colors: Int | tuple_type: Str {
  pgm          | 1             | 1           | ""
  ppm          | 3             | 3           | ""
  gray         | 1             | 1           | "GRAYSCALE"
  gray_alpha   | 2             | 1           | "GRAYSCALE_ALPHA"
  rgb          | 3             | 3           | "RGB"
  rgb_alpha    | 4             | 3           | "RGB_ALPHA"
}

// A row has its pixels' channels together, as a file does.
pub data Image { rows: List<List<u16>>, white: u16, kind: Kind = :pgm }

// Returns an image of one row, given its pixels.
pub fn strip(kind: Kind, white: u16, pixels: [List<u16>]) -> Image {
  Image { rows: [pixels.flatten()], white, kind }
}

pub fn Image.width(self) -> Int { @rows[0].size / @kind.channels }

pub fn Image.pixel(self, x: Int, y: Int) -> [u16] {
  @rows[y][x * @kind.channels..(x + 1) * @kind.channels]
}

pub fn Image.alpha(self, x: Int, y: Int) -> u16? { @pixel(x, y).get(@kind.colors) }

pub fn Image.set(edit self, x: Int, y: Int, pixel: [u16]) {
  for channel, value in pixel { @rows[y][x * @kind.channels + channel] = value }
}

pub fn Image.part(self, area: Rect) -> Image {
  (start, end) = (area.left * @kind.channels, area.right * @kind.channels)
  Image { ..self, rows: @rows[area.top..area.bottom].map(row => copy row[start..end]) }
}

// Returns an area as the program holds it.
pub fn Image.picture(self, area: Rect) -> Picture {
  Picture.of_rows(area, List.filled_by(@kind.channels, channel => {
    @part(area).rows.map(row => row.chunks(@kind.channels).map(pixel => pixel[channel]))
  }))
}

// Describes an image of noise.
pub data AnyImage { width: Side, height: Side, bits: Bits, seed: u8, kind: Kind }

pub fn AnyImage.image(self) -> Image { noise(@width, @height, @bits.white, @seed, @kind) }

// Any alpha is often clear or nearly so, and some seeds make it clear almost everywhere.
pub fn noise(width: Int, height: Int, white: u16, seed: u8 = 1, kind: Kind = :pgm) -> Image {
  var rng = random.new(seed), rows = List<List<u16>>()
  for _ in 0..height {
    var row = List<u16>()
    for _ in 0..width {
      for _ in 0..kind.colors { row.push(u16(rng.below(Int(white) + 1))) }
      if kind.channels > kind.colors {
        alphas = [u16(rng.below(Int(white) + 1)), white, 1]
        row.push(alphas.get(rng.below(4 + seed % 3 * 20)) else 0)
      }
    }

    rows.push(row)
  }

  Image { rows, white, kind }
}

// Most radii are small beside the image, so that a tile's border matters.
pub type AnyFilter = blur(SmallRadius) | sharpen(SmallRadius, u8) | any(Filter)

pub type AnyStack = List<AnyFilter> where 1 <= it.size <= 3

pub fn AnyFilter.filter(self) -> Filter {
  match self {
    :blur(radius) => :blur(radius)
    :sharpen(radius, strength) => :sharpen(radius, strength)
    :any(filter) => filter
  }
}

// The mean of the pixels that are at most `radius` away on both axes. A half rounds up. Each
// pixel's color counts as many times as its alpha.
fn Image.mean(self, channel: Int, x: Int, y: Int, radius: Int) -> Int {
  var sum = 0, count = 0
  for other_y in 0..@rows.size {
    if (other_y - y).abs() > radius { continue }
    for other_x in 0..@width() {
      if (other_x - x).abs() > radius { continue }
      times = if channel < @kind.colors { Int(@alpha(other_x, other_y) else 1) } else { 1 }
      (sum, count) = (sum + times * @pixel(other_x, other_y)[channel], count + times)
    }
  }

  if count == 0 { @pixel(x, y)[channel] } else { (2 * sum + count) / (2 * count) }
}

fn Image.filtered_pixel(self, filter: Filter, x: Int, y: Int) -> List<u16> {
  before = @pixel(x, y).map(value => Int(value))
  List.filled_by(before.size, channel => match filter {
    :blur(radius) => u16(@mean(channel, x, y, radius))
    _ if channel == @kind.colors => u16(before[channel])
    :sharpen(radius, strength) => {
      detail = before[channel] - @mean(channel, x, y, radius)
      u16(min(max(before[channel] + detail * strength / 100, 0), Int(@white)))
    }
    :threshold(level) => {
      is_dark = match before {
        [red, green, blue, ..] => 299 * red + 587 * green + 114 * blue < 1000 * Int(level)
        else => before[0] < level
      }

      if is_dark { 0 } else { @white }
    }
    :invert => u16(@white - before[channel])
  })
}

pub fn Image.filtered(self, stack: [Filter], lock_alpha: Bool = false) -> Image {
  var image = copy self
  for filter in stack {
    before = copy image
    for y in 0..@rows.size {
      for x in 0..@width() {
        pixel = before.filtered_pixel(filter, x, y)
        image.set(x, y, if lock_alpha { pixel[..@kind.colors] } else { pixel })
      }
    }
  }

  image
}

// Describes a rectangle that may lie partly or wholly outside the image.
pub data AnyRect { x: Side, y: Side, width: Side, height: Side }

pub fn AnyRect.rect(self) -> Rect {
  Rect { left: @x - 3, top: @y - 3, right: @x - 3 + @width, bottom: @y - 3 + @height }
}

pub data AnySelection { rectangles: List<AnyRect>, mask_seed: u8? }

// About one in four of a mask's pixels is selected.
pub fn AnySelection.mask(self, width: Int, height: Int) -> Image? {
  noise(width, height, 3, try @mask_seed).filtered([:threshold(3)])
}

// Returns whether each pixel is selected, by row.
pub fn AnySelection.chosen(self, width: Int, height: Int) -> List<List<Bool>> {
  mask = @mask(width, height)
  rectangles = @rectangles.map(each_one => each_one.rect())
  List.filled_by(height, y => List.filled_by(width, x => {
    (mask is some(image) and image.rows[y][x] > 0)
      or rectangles.any(rect => rect.left <= x < rect.right and rect.top <= y < rect.bottom)
  }))
}

pub fn AnySelection.selection(self, width: Int, height: Int) -> Selection {
  var mask = Mask()
  if @mask(width, height) is some(image) {
    for row in image.rows { mask.add_row(row) }
  }

  Selection(@rectangles.map(each_one => each_one.rect()), mask)
}

// Returns how many pixels at most `radius` away on both axes are chosen, and how many aren't.
fn count_square(chosen: [List<Bool>], x: Int, y: Int, radius: Int) -> (Int, Int) {
  var selected = 0, unselected = 0
  for other_y, row in chosen {
    for other_x, is_chosen in row {
      if (other_x - x).abs() > radius or (other_y - y).abs() > radius { continue }
      if is_chosen { selected += 1 } else { unselected += 1 }
    }
  }

  (selected, unselected)
}

// The mean of these pixels, which is what a wide blur makes of them. If they're all clear, their
// colors count equally.
fn Image.mean_of(self, pixels: [List<u16>]) -> List<u16> {
  row = Image { ..self, rows: [pixels.flatten()] }
  List.filled_by(@kind.channels, channel => {
    if pixels.all(pixel => pixel.get(@kind.colors) == 0) {
      u16((2 * pixels.sum(pixel => Int(pixel[channel])) + pixels.size) / (2 * pixels.size))
    } else {
      u16(row.mean(channel, 0, 0, pixels.size))
    }
  })
}

// Filters the whole image, and keeps the results that are chosen, once they're feathered.
pub fn Image.filtered_inside(
  self,
  stack: [Filter],
  chosen: [List<Bool>],
  lock_alpha: Bool = false,
  feather: Int = 0,
) -> Image {
  var image = @filtered(stack, lock_alpha)
  for y, row in chosen {
    for x, is_chosen in row {
      (selected, unselected) = count_square(chosen, x, y, feather)
      if not is_chosen or selected <= unselected {
        image.set(x, y, @pixel(x, y))
      } else {
        filtered = List.filled(selected - unselected, copy image.pixel(x, y))
        image.set(x, y, @mean_of(filtered + List.filled(2 * unselected, copy @pixel(x, y))))
      }
    }
  }

  image
}

pub fn Image.header(self) -> Text {
  match @kind {
    :pgm => "P5\n{@width()} {@rows.size}\n{@white}\n"
    :ppm => "P6\n{@width()} {@rows.size}\n{@white}\n"
    else => "P7\nWIDTH {@width()}\nHEIGHT {@rows.size}\nDEPTH {@kind.channels}\n"
      + "MAXVAL {@white}\nTUPLTYPE {@kind.tuple_type}\nENDHDR\n"
  }
}

// Returns the bytes of the image's file.
pub fn Image.file(self) -> List<u8> {
  var bytes = @header().into_bytes()
  for pixel in @rows.flatten() {
    if @white > 255 { bytes.put_be16(pixel) } else { bytes.push(u8(pixel)) }
  }

  bytes
}
