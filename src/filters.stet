// The filters. Each one makes a pixel from its old value and the mean of the square around it.
import ./geometry { Radius, Rect, is_in, max_length }
import ./one_pass { area_sum, column_sum, filtered }
import ./patch { Patch }
import ./picture { Picture }

pub type Percent = Int where 0 <= it <= max_length

pub type Filter =
  | blur(radius: Radius)
  | sharpen(radius: Radius, strength: Percent)
  | threshold(level: u16)
  | invert

pub Filter is Shown, FromText {
  misfit = "must be blur:RADIUS, sharpen:RADIUS[:PERCENT], threshold:LEVEL or invert"

  fn text(self) -> Text {
    match self {
      :blur(radius) => "blur:{radius}"
      :sharpen(radius, strength) => "sharpen:{radius}:{strength}"
      :threshold(level) => "threshold:{level}"
      :invert => "invert"
    }
  }

  fn read(text: Str) -> Filter? {
    match text.split(':').list() {
      ["blur", radius] => :blur(try Radius.of(try radius.to_int()))
      ["sharpen", radius] => :sharpen(try Radius.of(try radius.to_int()), 100)
      ["sharpen", radius, strength] =>
        :sharpen(try Radius.of(try radius.to_int()), try Percent.of(try strength.to_int()))
      ["threshold", level] => :threshold(try u16.of(try level.to_int()))
      ["invert"] => :invert
      else => none
    }
  }
}

// What all of a job's filters go by. `white` is the canvas's brightest value.
pub data Shading { white: u16, locks_alpha: Bool = false }

// Returns how many pixels the filter reads on each side of the one that it makes.
pub fn Filter.border(self) -> Radius {
  match self {
    :blur(radius) | :sharpen(radius, _) => radius
    :threshold(_) | :invert => 0
  }
}

fn Filter.keeps_alpha(self, shading: Shading) -> Bool {
  shading.locks_alpha or self is not :blur(_)
}

fn Filter.shade(self, pixel: u16, mean: u16, white: u16) -> u16 {
  value: Int = match self {
    :blur(_) => mean
    :sharpen(_, strength) => pixel + (Int(pixel) - mean) * strength / 100
    :threshold(level) => if pixel >= level { white } else { 0 }
    :invert => Int(white) - pixel
  }

  u16(value.clamp(0, white))  // Sharpening overshoots at an edge.
}

// Filters an area of `window`, as if the window were the whole image.
pub fn Filter.apply(self, window: Picture, area: Rect, shading: Shading) -> Picture {
  require window.area.covers(area)
  claim result.area == area and result.channels.size == window.channels.size
  claim every channel: Int, x: Int, y: Int {
    if 0 <= channel < window.channels.size and is_in(area, x, y) {
      result.sample(channel, x, y) == filtered(window, self, shading, channel, x, y)
    }
  }

  depth = window.channels.size
  Picture(area, List.filled_by(depth, channel => @apply_to_channel(window, channel, area, shading)))
}

// The sums slide down and across, so the time that it takes depends on the window's size, and not
// on the square's.
fn Filter.apply_to_channel(
  self,
  window: Picture,
  channel: Size,
  area: Rect,
  shading: Shading,
) -> Patch {
  require window.area.covers(area), channel < window.channels.size
  claim result.area == area
  claim every x: Int, y: Int {
    if is_in(area, x, y) {
      result.pixel(x, y) == filtered(window, self, shading, channel, x, y)
    }
  }

  if window.alpha() == channel and @keeps_alpha(shading) {
    var kept = Patch.black(area)
    kept.paste(window.channels[channel], area)
    return kept
  }

  if self is :threshold(level) and window.channels.size >= 3 {
    return threshold_colors(window, area, level, shading.white)
  }

  radius = @border()
  var band = Band(window, channel), rows = List<List<u16>>()
  var weights = window.weight_of(channel).map(alpha => Band(window, alpha))
  rows.reserve(area.height())
  for y in area.top..area.bottom {
    invariant band.is_of(window) and band.channel == channel and rows.size == y - area.top
    invariant every j in 0..rows.size {
      rows[j].size == area.right - area.left and every i in 0..rows[j].size {
        rows[j][i] == filtered(window, self, shading, channel, area.left + i, area.top + j)
      }
    }

    (top, bottom) = (max(y - radius, window.area.top), min(y + radius + 1, window.area.bottom))
    band.slide(window, top, bottom)
    if edit weights is some(alpha) {
      alpha.slide(window, top, bottom)
      rows.push(@apply_to_weighted_row(window, band, alpha, area, y, shading))
    } else {
      rows.push(@apply_to_row(window, band, area, y, shading))
    }
  }

  Patch(area, rows)
}

// Returns what a threshold makes of each of red, green and blue, which go by their joint
// brightness.
fn threshold_colors(window: Picture, area: Rect, level: u16, white: u16) -> Patch {
  require window.area.covers(area), window.channels.size >= 3
  claim result.area == area
  claim every x: Int, y: Int {
    if is_in(area, x, y) {
      result.pixel(x, y) == if one_pass.reaches(window, level, x, y) { white } else { 0 }
    }
  }

  (red, green, blue) = (window.channels[0], window.channels[1], window.channels[2])
  Patch(area, List.filled_by(area.height(), j => List.filled_by(area.width(), i => {
    (x, y) = (area.left + i, area.top + j)
    brightness: Int = 299 * red.at(x, y) + 587 * green.at(x, y) + 114 * blue.at(x, y)
    if brightness >= 1000 * Int(level) { white } else { 0 }
  })))
}

// Filters row `y` of the area, given the band of the rows that its squares reach.
fn Filter.apply_to_row(
  self,
  window: Picture,
  band: Band,
  area: Rect,
  y: Int,
  shading: Shading,
) -> List<u16> {
  proved require window.area.covers(area) and area.top <= y < area.bottom and band.is_of(window)
  proved require self is not :threshold(_) or window.channels.size < 3
  proved require window.weight_of(band.channel) is none
  proved require window.alpha() != band.channel or not @keeps_alpha(shading)
  proved require band.top == max(y - @border(), window.area.top)
  proved require band.bottom == min(y + @border() + 1, window.area.bottom)
  claim result.size == area.right - area.left
  claim every i in 0..result.size {
    result[i] == filtered(window, self, shading, band.channel, area.left + i, y)
  }

  (radius, bounds) = (@border(), window.area)
  pixels = window.channels[band.channel].rows[y - bounds.top]
  var row = List.filled(area.width(), u16(0)), sum = 0, left = bounds.left, right = bounds.left
  for x in area.left..area.right {
    invariant bounds.left <= left <= right <= bounds.right
    invariant left <= max(x - radius, bounds.left) and right <= x + radius

    // The sum covers the square of the pixel before, and the two loops slide it to this one's.
    invariant sum == area_sum(window, band.channel, left, right, band.top, band.bottom)

    while right <= x + radius and right < bounds.right {
      sum += band.columns[right - bounds.left]
      right += 1
    }

    while left < x - radius {
      invariant sum == area_sum(window, band.channel, left, right, band.top, band.bottom)

      proof one_pass.without_left(window, band.channel, left, right, band.top, band.bottom)
      sum -= band.columns[left - bounds.left]
      left += 1
    }

    count = (right - left) * (band.bottom - band.top)
    mean = u16((sum + count / 2) / count)
    row[x - area.left] = @shade(pixels[x - bounds.left], mean, shading.white)
  }

  row
}

// The same for a color that's weighted by alpha, given alpha's band of the same rows.
fn Filter.apply_to_weighted_row(
  self,
  window: Picture,
  band: Band,
  alpha: Band,
  area: Rect,
  y: Int,
  shading: Shading,
) -> List<u16> {
  proved require window.area.covers(area) and area.top <= y < area.bottom and band.is_of(window)
  proved require self is not :threshold(_) or window.channels.size < 3
  proved require window.weight_of(band.channel) == alpha.channel and alpha.is_of(window)
  proved require band.top == alpha.top == max(y - @border(), window.area.top)
  proved require band.bottom == alpha.bottom == min(y + @border() + 1, window.area.bottom)
  claim result.size == area.right - area.left
  claim every i in 0..result.size {
    result[i] == filtered(window, self, shading, band.channel, area.left + i, y)
  }

  (radius, bounds) = (@border(), window.area)
  pixels = window.channels[band.channel].rows[y - bounds.top]
  var row = List.filled(area.width(), u16(0)), left = bounds.left, right = bounds.left
  var sum: i128 = 0, weight = 0  // At 16 bits, a square of 46,342 pixels a side overflows an Int.
  for x in area.left..area.right {
    invariant bounds.left <= left <= right <= bounds.right
    invariant left <= max(x - radius, bounds.left) and right <= x + radius
    invariant sum == area_sum(window, band.channel, left, right, band.top, band.bottom)
    invariant weight == area_sum(window, alpha.channel, left, right, band.top, band.bottom)

    while right <= x + radius and right < bounds.right {
      sum += band.columns[right - bounds.left]
      weight += alpha.columns[right - bounds.left]
      right += 1
    }

    while left < x - radius {
      invariant sum == area_sum(window, band.channel, left, right, band.top, band.bottom)
      invariant weight == area_sum(window, alpha.channel, left, right, band.top, band.bottom)

      proof one_pass.without_left(window, band.channel, left, right, band.top, band.bottom)
      proof one_pass.without_left(window, alpha.channel, left, right, band.top, band.bottom)
      sum -= band.columns[left - bounds.left]
      weight -= alpha.columns[left - bounds.left]
      left += 1
    }

    pixel = pixels[x - bounds.left]
    mean = if weight == 0 { pixel } else { u16((sum + weight / 2) / weight) }
    row[x - area.left] = @shade(pixel, mean, shading.white)
  }

  row
}

// The sum of each of a window's columns in one channel, over the rows in top..bottom. A color is
// multiplied by any alpha.
type Band { channel: Size, top: Int, bottom: Int, columns: List<Int> }

spec fn Band.is_of(self, window: Picture) -> Bool {
  @channel < window.channels.size
    and window.area.top <= @top <= @bottom <= window.area.bottom
    and @columns.size == window.area.right - window.area.left
    and every i in 0..@columns.size {
      @columns[i] == column_sum(window, @channel, window.area.left + i, @top, @bottom)
    }
}

fn Band.new(window: Picture, channel: Size) -> Band {
  Band {
    channel,
    top: window.area.top,
    bottom: window.area.top,
    columns: List.filled(window.area.width(), 0),
  }
}

// Moves the band down the window.
fn Band.slide(edit self, window: Picture, top: Int, bottom: Int) {
  proved require @is_of(window) and @top <= top < bottom and @bottom <= bottom <= window.area.bottom
  claim @is_of(window) and @channel == old @channel and @top == top and @bottom == bottom

  rows = window.channels[@channel].rows
  weights = window.weight_of(@channel)
  while @bottom < bottom {
    j = @bottom - window.area.top
    match weights {
      some(alpha) => add_products(edit @columns, rows[j], window.channels[alpha].rows[j])
      none => add_row(edit @columns, rows[j])
    }

    @bottom += 1
  }

  while @top < top {
    j = @top - window.area.top
    match weights {
      some(alpha) => subtract_products(edit @columns, rows[j], window.channels[alpha].rows[j])
      none => subtract_row(edit @columns, rows[j])
    }

    @top += 1
  }
}

fn add_row(edit sums: [Int], row: [u16]) {
  require sums.size == row.size
  claim every x in 0..sums.size { sums[x] == (old sums)[x] + row[x] }

  for x in 0..sums.size { sums[x] += row[x] }
}

fn subtract_row(edit sums: [Int], row: [u16]) {
  require sums.size == row.size
  claim every x in 0..sums.size { sums[x] == (old sums)[x] - row[x] }

  for x in 0..sums.size { sums[x] -= row[x] }
}

fn add_products(edit sums: [Int], row: [u16], weights: [u16]) {
  require sums.size == row.size, sums.size == weights.size
  claim every x in 0..sums.size { sums[x] == (old sums)[x] + row[x] * weights[x] }

  for x in 0..sums.size { sums[x] += Int(row[x]) * weights[x] }
}

fn subtract_products(edit sums: [Int], row: [u16], weights: [u16]) {
  require sums.size == row.size, sums.size == weights.size
  claim every x in 0..sums.size { sums[x] == (old sums)[x] - row[x] * weights[x] }

  for x in 0..sums.size { sums[x] -= Int(row[x]) * weights[x] }
}
