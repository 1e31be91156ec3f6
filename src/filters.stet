// The filters. Each one makes a pixel from its old value and the mean of the square around it.
import ./cancel
import ./geometry { Radius, Rect, is_in, max_length }
import ./one_pass { area_sum, column_sum, filtered, term }
import ./picture { Picture }

pub type Percent = Int where 0 <= it <= max_length

pub type Filter =
  | blur(radius: Radius)
  | sharpen(radius: Radius, strength: Percent)
  | threshold(level: u16)
  | invert

pub Filter is Shown, FromText {
  misfit = "must be blur:RADIUS, sharpen:RADIUS[:PERCENT], threshold:LEVEL or invert"

  fn text(self) -> Text {
    match self {
      :blur(radius) => "blur:{radius}"
      :sharpen(radius, strength) => "sharpen:{radius}:{strength}"
      :threshold(level) => "threshold:{level}"
      :invert => "invert"
    }
  }

  fn read(text: Str) -> Filter? {
    match text.split(':').list() {
      ["blur", radius] => :blur(try Radius.of(try radius.to_int()))
      ["sharpen", radius] => :sharpen(try Radius.of(try radius.to_int()), 100)
      ["sharpen", radius, strength] =>
        :sharpen(try Radius.of(try radius.to_int()), try Percent.of(try strength.to_int()))
      ["threshold", level] => :threshold(try u16.of(try level.to_int()))
      ["invert"] => :invert
      else => none
    }
  }
}

// What all of a job's filters go by. `white` is the canvas's brightest value.
pub data Shading { white: u16, locks_alpha: Bool = false }

// Returns how many pixels the filter reads on each side of the one that it makes.
pub fn Filter.border(self) -> Radius {
  match self {
    :blur(radius) | :sharpen(radius, _) => radius
    :threshold(_) | :invert => 0
  }
}

fn Filter.keeps_alpha(self, shading: Shading) -> Bool {
  shading.locks_alpha or self is not :blur(_)
}

fn Filter.shade(self, pixel: u16, mean: u16, white: u16) -> u16 {
  value: Int = match self {
    :blur(_) => mean
    :sharpen(_, strength) => pixel + (Int(pixel) - mean) * strength / 100
    :threshold(level) => if pixel >= level { white } else { 0 }
    :invert => Int(white) - pixel
  }

  u16(value.clamp(0, white))  // Sharpening overshoots at an edge.
}

// Filters an area of `window`, as if the window were the whole image. The sums slide down and
// across, so the time that it takes depends on the window's size, and not on the square's.
pub fn Filter.apply(self, window: Picture, area: Rect, shading: Shading) -> Picture {
  require window.area.covers(area)
  claim if succeeds {
    result.area == area and result.channels.size == window.channels.size
  }

  claim every channel: Int, x: Int, y: Int {
    if succeeds and 0 <= channel < window.channels.size and is_in(area, x, y) {
      result.sample(channel, x, y) == filtered(window, self, shading, channel, x, y)
    }
  }

  radius = @border()
  var band = Band(window), planes = List.filled(window.channels.size, List<List<u16>>())
  for edit rows in planes { rows.reserve(area.height()) }
  for y in area.top..area.bottom {
    invariant every channel, rows in planes {
      rows.size == y - area.top
        and every j, row in rows { @makes(row, window, shading, channel, area, area.top + j) }
    }

    cancel.check_at_row(y)
    band.slide(window, max(y - radius, window.area.top), min(y + radius + 1, window.area.bottom))
    for channel in 0..planes.size {
      planes[channel].push(@apply_to_row(window, band, channel, area, y, shading))
    }
  }

  Picture.of_rows(area, planes)
}

// True if this is one channel of the area's row `y`, once it's filtered.
spec fn Filter.makes(
  self,
  row: [u16],
  window: Picture,
  shading: Shading,
  channel: Int,
  area: Rect,
  y: Int,
) -> Bool {
  row.size == area.right - area.left and every i in 0..row.size {
    row[i] == filtered(window, self, shading, channel, area.left + i, y)
  }
}

// Filters one channel of the area's row `y`, given the band of the rows that its squares reach.
fn Filter.apply_to_row(
  self,
  window: Picture,
  band: Band,
  channel: Size,
  area: Rect,
  y: Int,
  shading: Shading,
) -> List<u16> {
  proved require band.is_around(window, area, y, @border()) and channel < window.channels.size
  claim @makes(result, window, shading, channel, area, y)

  if window.alpha() == channel and @keeps_alpha(shading) {
    return window.channels[channel].row_in(area, y)
  }

  if self is :threshold(level) and window.channels.size >= 3 {
    return threshold_colors(window, area, y, level, shading.white)
  }

  match window.weight_of(channel) {
    some(alpha) => @shade_weighted_row(window, band, channel, alpha, area, y, shading.white)
    none => @shade_row(window, band, channel, area, y, shading.white)
  }
}

// Returns a row of red, green or blue, which all go by the three's brightness.
fn threshold_colors(window: Picture, area: Rect, y: Int, level: u16, white: u16) -> List<u16> {
  proved require window.area.covers(area) and area.top <= y < area.bottom
  proved require window.channels.size >= 3
  claim result.size == area.right - area.left and every i in 0..result.size {
    result[i] == if one_pass.reaches(window, level, area.left + i, y) { white } else { 0 }
  }

  red = window.channels[0].row_in(area, y)
  green = window.channels[1].row_in(area, y)
  blue = window.channels[2].row_in(area, y)
  List.filled_by(area.width(), i => {
    brightness: Int = 299 * red[i] + 587 * green[i] + 114 * blue[i]
    if brightness >= 1000 * Int(level) { white } else { 0 }
  })
}

// True if this is what `shade` makes of a pixel and its mean.
spec fn Filter.gives(
  self,
  value: u16,
  window: Picture,
  white: u16,
  channel: Int,
  x: Int,
  y: Int,
) -> Bool {
  mean = one_pass.mean(window, channel, @border(), x, y)
  0 <= mean <= 65535 and value == @shade(u16(window.sample(channel, x, y)), u16(mean), white)
}

// Shades each pixel of a row against its plain mean.
fn Filter.shade_row(
  self,
  window: Picture,
  band: Band,
  channel: Size,
  area: Rect,
  y: Int,
  white: u16,
) -> List<u16> {
  proved require band.is_around(window, area, y, @border()) and channel < window.channels.size
  proved require window.weight_of(channel) is none
  claim result.size == area.right - area.left
  claim every i, value in result { @gives(value, window, white, channel, area.left + i, y) }

  (radius, bounds) = (@border(), window.area)
  pixels = window.channels[channel].rows[y - bounds.top]
  columns = band.columns[channel]
  var row = List.filled(area.width(), u16(0)), sum = 0, left = bounds.left, right = bounds.left
  for x in area.left..area.right {
    invariant bounds.left <= left <= right <= bounds.right
    invariant left <= max(x - radius, bounds.left) and right <= x + radius

    // The sum covers the square of the pixel before, and the two loops slide it to this one's.
    invariant sum == area_sum(window, channel, left, right, band.top, band.bottom)

    while right <= x + radius and right < bounds.right {
      sum += columns[right - bounds.left]
      right += 1
    }

    while left < x - radius {
      invariant sum == area_sum(window, channel, left, right, band.top, band.bottom)

      proof one_pass.without_left(window, channel, left, right, band.top, band.bottom)
      sum -= columns[left - bounds.left]
      left += 1
    }

    count = (right - left) * (band.bottom - band.top)
    mean = u16((sum + count / 2) / count)
    row[x - area.left] = @shade(pixels[x - bounds.left], mean, white)
  }

  row
}

// The same for a color, whose mean is weighted by the channel `alpha`.
fn Filter.shade_weighted_row(
  self,
  window: Picture,
  band: Band,
  channel: Size,
  alpha: Size,
  area: Rect,
  y: Int,
  white: u16,
) -> List<u16> {
  proved require band.is_around(window, area, y, @border()) and channel < window.channels.size
  proved require window.weight_of(channel) == alpha
  claim result.size == area.right - area.left
  claim every i, value in result { @gives(value, window, white, channel, area.left + i, y) }

  (radius, bounds) = (@border(), window.area)
  pixels = window.channels[channel].rows[y - bounds.top]
  (columns, weights) = (band.columns[channel][..], band.columns[alpha][..])
  var row = List.filled(area.width(), u16(0)), left = bounds.left, right = bounds.left
  var sum: i128 = 0, weight = 0  // At 16 bits, a square of 46,342 pixels a side overflows an Int.
  for x in area.left..area.right {
    invariant bounds.left <= left <= right <= bounds.right
    invariant left <= max(x - radius, bounds.left) and right <= x + radius
    invariant sum == area_sum(window, channel, left, right, band.top, band.bottom)
    invariant weight == area_sum(window, alpha, left, right, band.top, band.bottom)

    while right <= x + radius and right < bounds.right {
      sum += columns[right - bounds.left]
      weight += weights[right - bounds.left]
      right += 1
    }

    while left < x - radius {
      invariant sum == area_sum(window, channel, left, right, band.top, band.bottom)
      invariant weight == area_sum(window, alpha, left, right, band.top, band.bottom)

      proof one_pass.without_left(window, channel, left, right, band.top, band.bottom)
      proof one_pass.without_left(window, alpha, left, right, band.top, band.bottom)
      sum -= columns[left - bounds.left]
      weight -= weights[left - bounds.left]
      left += 1
    }

    pixel = pixels[x - bounds.left]
    mean = if weight == 0 { pixel } else { u16((sum + weight / 2) / weight) }
    row[x - area.left] = @shade(pixel, mean, white)
  }

  row
}

// For each channel, the sum of each of a window's columns over the rows in top..bottom. A color is
// multiplied by any alpha.
type Band { top: Int, bottom: Int, columns: List<List<Int>> }

spec fn are_sums(sums: [Int], window: Picture, channel: Int, top: Int, bottom: Int) -> Bool {
  sums.size == window.area.right - window.area.left and every i in 0..sums.size {
    sums[i] == column_sum(window, channel, window.area.left + i, top, bottom)
  }
}

spec fn Band.is_of(self, window: Picture) -> Bool {
  window.area.top <= @top <= @bottom <= window.area.bottom
    and @columns.size == window.channels.size
    and every channel, sums in @columns { are_sums(sums, window, channel, @top, @bottom) }
}

// True if the band has the rows that are reached by the squares of an area's row `y`.
spec fn Band.is_around(self, window: Picture, area: Rect, y: Int, radius: Int) -> Bool {
  window.area.covers(area)
    and area.top <= y < area.bottom
    and @is_of(window)
    and @top == max(y - radius, window.area.top)
    and @bottom == min(y + radius + 1, window.area.bottom)
}

fn Band.new(window: Picture) -> Band {
  Band {
    top: window.area.top,
    bottom: window.area.top,
    columns: List.filled_by(window.channels.size, _ => List.filled(window.area.width(), 0)),
  }
}

// Moves the band down the window.
fn Band.slide(edit self, window: Picture, top: Int, bottom: Int) {
  proved require @is_of(window) and @top <= top < bottom and @bottom <= bottom <= window.area.bottom
  claim if succeeds { @is_of(window) and @top == top and @bottom == bottom }

  while @bottom < bottom {
    cancel.check_at_row(@bottom)  // The first slide can cover the whole window.
    for channel in 0..@columns.size {
      add_terms(edit @columns[channel], window, channel, @bottom, :plus)
    }

    @bottom += 1
  }

  while @top < top {
    for channel in 0..@columns.size {
      add_terms(edit @columns[channel], window, channel, @top, :minus)
    }

    @top += 1
  }
}

type Sign = plus | minus

// Multiplying by -1 would be slower.
fn Sign.apply(self, value: Int) -> Int {
  if self is :plus { value } else { -value }
}

// Adds row `y` to the sums, or takes it away. It's inline so that each sign gets its own loops.
inline fn add_terms(edit sums: [Int], window: Picture, channel: Size, y: Int, sign: Sign) {
  claim every i in 0..sums.size {
    sums[i] == (old sums)[i] + sign.apply(term(window, channel, window.area.left + i, y))
  }

  row = window.channels[channel].row_in(window.area, y)[..sums.size]
  if window.weight_of(channel) is some(alpha) {
    weights = window.channels[alpha].row_in(window.area, y)[..sums.size]
    for i in 0..sums.size { sums[i] += sign.apply(Int(row[i]) * weights[i]) }
  } else {
    for i in 0..sums.size { sums[i] += sign.apply(row[i]) }
  }
}
