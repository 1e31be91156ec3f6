// The filters, and the sliding sums that give blur and sharpen the mean of each pixel's square.
import ./cancel
import ./geometry { Radius, Rect, is_in, max_length }
import ./one_pass { area_sum, column_sum, filtered, term }
import ./picture { Picture }

pub type Percent = Int where 0 <= it <= max_length

pub type Filter =
  | blur(radius: Radius)
  | sharpen(radius: Radius, strength: Percent)
  | threshold(level: u16)
  | invert

pub Filter is Shown, FromText {
  misfit = "must be blur:RADIUS, sharpen:RADIUS[:PERCENT], threshold:LEVEL or invert"

  fn text(self) -> Text {
    match self {
      :blur(radius) => "blur:{radius}"
      :sharpen(radius, strength) => "sharpen:{radius}:{strength}"
      :threshold(level) => "threshold:{level}"
      :invert => "invert"
    }
  }

  fn read(text: Str) -> Filter? {
    match text.split(':').list() {
      ["blur", radius] => :blur(try Radius.of(try radius.to_int()))
      ["sharpen", radius] => :sharpen(try Radius.of(try radius.to_int()), 100)
      ["sharpen", radius, strength] =>
        :sharpen(try Radius.of(try radius.to_int()), try Percent.of(try strength.to_int()))
      ["threshold", level] => :threshold(try u16.of(try level.to_int()))
      ["invert"] => :invert
      else => none
    }
  }
}

// What all of a job's filters go by. `white` is the canvas's brightest value.
pub data Shading { white: u16, locks_alpha: Bool = false }

// Returns how many pixels the filter reads on each side of the one that it makes.
pub fn Filter.border(self) -> Radius {
  match self {
    :blur(radius) | :sharpen(radius, _) => radius
    :threshold(_) | :invert => 0
  }
}

fn Filter.keeps_alpha(self, shading: Shading) -> Bool {
  shading.locks_alpha or self is not :blur(_)
}

// Filters an area of `window`, as if the window were the whole image. The sums slide down and
// across, so the time that it takes depends on the window's size, and not on the square's.
pub fn Filter.apply(self, window: Picture, area: Rect, shading: Shading) -> Picture {
  require window.area.covers(area)
  claim if succeeds {
    result.area == area and result.channels.size == window.channels.size
  }

  claim every channel: Int, x: Int, y: Int {
    if succeeds and 0 <= channel < window.channels.size and is_in(area, x, y) {
      result.sample(channel, x, y) == filtered(window, self, shading, channel, x, y)
    }
  }

  radius = @border()
  var band = Band(window), planes = List.filled(window.channels.size, List<List<u16>>())
  for edit rows in planes { rows.reserve(area.height()) }
  for y in area.top..area.bottom {
    invariant every channel, rows in planes {
      rows.size == y - area.top
        and every j, row in rows { @makes(row, window, shading, channel, area, area.top + j) }
    }

    cancel.check_at_row(y)
    band.slide(window, max(y - radius, window.area.top), min(y + radius + 1, window.area.bottom))
    for channel in 0..planes.size {
      planes[channel].push(@apply_to_row(window, band, channel, area, y, shading))
    }
  }

  Picture.of_rows(area, planes)
}

// True if this is one channel of the area's row `y`, once it's filtered.
spec fn Filter.makes(
  self,
  row: [u16],
  window: Picture,
  shading: Shading,
  channel: Int,
  area: Rect,
  y: Int,
) -> Bool {
  row.size == area.right - area.left and every i in 0..row.size {
    row[i] == filtered(window, self, shading, channel, area.left + i, y)
  }
}

// Filters one channel of the area's row `y`, given the band of the rows that its squares reach.
fn Filter.apply_to_row(
  self,
  window: Picture,
  band: Band,
  channel: Size,
  area: Rect,
  y: Int,
  shading: Shading,
) -> List<u16> {
  proved require band.is_around(window, area, y, @border()) and channel < window.channels.size
  claim @makes(result, window, shading, channel, area, y)

  (pixels, white) = (window.channels[channel].row_in(area, y), shading.white)
  if window.alpha() == channel and @keeps_alpha(shading) { return pixels }

  match self {
    :blur(radius) => blur_row(band.means(window, channel, area, y, radius), white)
    :sharpen(radius, strength) =>
      sharpen_row(pixels, band.means(window, channel, area, y, radius), strength, white)
    :threshold(level) => threshold_row(window, area, y, level, white)
    :invert => pixels.map(pixel => clamped(Int(white) - pixel, white))
  }
}

fn clamped(value: Int, white: u16) -> u16 { u16(value.clamp(0, white)) }

// This and `sharpen_row` work in place, since the memory estimate counts no second row.
fn blur_row(take means: List<u16>, white: u16) -> List<u16> {
  claim result.size == old means.size
  claim every i, value in result { value == min((old means)[i], white) }

  for edit mean in means { mean = min(mean, white) }  // The proof allows any input pixel.
  means
}

fn sharpened(pixel: u16, mean: u16, strength: Percent, white: u16) -> u16 {
  clamped(pixel + (Int(pixel) - mean) * strength / 100, white)
}

fn sharpen_row(pixels: [u16], take means: List<u16>, strength: Percent, white: u16) -> List<u16> {
  require pixels.size == means.size
  claim result.size == pixels.size
  claim every i, value in result {
    value == sharpened(pixels[i], (old means)[i], strength, white)
  }

  for i, pixel in pixels { means[i] = sharpened(pixel, means[i], strength, white) }
  means
}

// A pixel's brightness is its gray, or a mix of its red, green and blue, which all come out alike.
fn threshold_row(window: Picture, area: Rect, y: Int, level: u16, white: u16) -> List<u16> {
  proved require window.area.covers(area) and area.top <= y < area.bottom
  claim result.size == area.right - area.left and every i in 0..result.size {
    result[i] == if one_pass.reaches(window, level, area.left + i, y) { white } else { 0 }
  }

  if window.channels.size < 3 {
    return window.channels[0].row_in(area, y).map(gray => if gray >= level { white } else { 0 })
  }

  red = window.channels[0].row_in(area, y)
  green = window.channels[1].row_in(area, y)
  blue = window.channels[2].row_in(area, y)
  List.filled_by(area.width(), i => {
    brightness: Int = 299 * red[i] + 587 * green[i] + 114 * blue[i]
    if brightness >= 1000 * Int(level) { white } else { 0 }
  })
}

// For each channel, the sum of each of a window's columns over the rows in top..bottom. A color is
// multiplied by any alpha.
type Band { top: Int, bottom: Int, columns: List<List<Int>> }

spec fn are_sums(sums: [Int], window: Picture, channel: Int, top: Int, bottom: Int) -> Bool {
  sums.size == window.area.right - window.area.left and every i in 0..sums.size {
    sums[i] == column_sum(window, channel, window.area.left + i, top, bottom)
  }
}

spec fn Band.is_of(self, window: Picture) -> Bool {
  window.area.top <= @top <= @bottom <= window.area.bottom
    and @columns.size == window.channels.size
    and every channel, sums in @columns { are_sums(sums, window, channel, @top, @bottom) }
}

// True if the band has the rows that are reached by the squares of an area's row `y`.
spec fn Band.is_around(self, window: Picture, area: Rect, y: Int, radius: Int) -> Bool {
  window.area.covers(area)
    and area.top <= y < area.bottom
    and @is_of(window)
    and @top == max(y - radius, window.area.top)
    and @bottom == min(y + radius + 1, window.area.bottom)
}

fn Band.new(window: Picture) -> Band {
  Band {
    top: window.area.top,
    bottom: window.area.top,
    columns: List.filled_by(window.channels.size, _ => List.filled(window.area.width(), 0)),
  }
}

// Moves the band down the window.
fn Band.slide(edit self, window: Picture, top: Int, bottom: Int) {
  proved require @is_of(window) and @top <= top < bottom and @bottom <= bottom <= window.area.bottom
  claim if succeeds { @is_of(window) and @top == top and @bottom == bottom }

  while @bottom < bottom {
    cancel.check_at_row(@bottom)  // The first slide can cover the whole window.
    for channel in 0..@columns.size {
      add_terms(edit @columns[channel], window, channel, @bottom, :plus)
    }

    @bottom += 1
  }

  while @top < top {
    for channel in 0..@columns.size {
      add_terms(edit @columns[channel], window, channel, @top, :minus)
    }

    @top += 1
  }
}

type Sign = plus | minus

// Multiplying by -1 would be slower.
fn Sign.apply(self, value: Int) -> Int {
  if self is :plus { value } else { -value }
}

// Adds row `y` to the sums, or takes it away. It's inline so that each sign gets its own loops.
inline fn add_terms(edit sums: [Int], window: Picture, channel: Size, y: Int, sign: Sign) {
  claim every i in 0..sums.size {
    sums[i] == (old sums)[i] + sign.apply(term(window, channel, window.area.left + i, y))
  }

  row = window.channels[channel].row_in(window.area, y)[..sums.size]
  if window.weight_of(channel) is some(alpha) {
    weights = window.channels[alpha].row_in(window.area, y)[..sums.size]
    for i in 0..sums.size { sums[i] += sign.apply(Int(row[i]) * weights[i]) }
  } else {
    for i in 0..sums.size { sums[i] += sign.apply(row[i]) }
  }
}

spec fn are_means(
  means: [u16],
  window: Picture,
  channel: Int,
  area: Rect,
  y: Int,
  radius: Int,
) -> Bool {
  means.size == area.right - area.left and every i, mean in means {
    mean == one_pass.mean(window, channel, radius, area.left + i, y)
  }
}

// Returns the mean of each pixel's square, for one channel of the area's row `y`.
fn Band.means(
  self,
  window: Picture,
  channel: Size,
  area: Rect,
  y: Int,
  radius: Radius,
) -> List<u16> {
  proved require @is_around(window, area, y, radius) and channel < window.channels.size
  claim are_means(result, window, channel, area, y, radius)

  if window.weight_of(channel) is some(alpha) {
    return @weighted_means(window, channel, alpha, area, y, radius)
  }

  (bounds, columns) = (window.area, @columns[channel][..])
  var means = List.filled(area.width(), u16(0)), sum = 0, left = bounds.left, right = bounds.left
  for x in area.left..area.right {
    invariant bounds.left <= left <= right <= bounds.right
    invariant left <= max(x - radius, bounds.left) and right <= x + radius

    // The sum covers the square of the pixel before, and the two loops slide it to this one's.
    invariant sum == area_sum(window, channel, left, right, @top, @bottom)

    while right <= x + radius and right < bounds.right {
      sum += columns[right - bounds.left]
      right += 1
    }

    while left < x - radius {
      invariant sum == area_sum(window, channel, left, right, @top, @bottom)

      proof one_pass.without_left(window, channel, left, right, @top, @bottom)
      sum -= columns[left - bounds.left]
      left += 1
    }

    count = (right - left) * (@bottom - @top)
    means[x - area.left] = u16((sum + count / 2) / count)
  }

  means
}

// The same for a color, whose mean is weighted by the channel `alpha`. It repeats the sliding loop
// for speed: one loop for both, with this one's 128-bit sum, makes a gray blur take half as long
// again.
fn Band.weighted_means(
  self,
  window: Picture,
  channel: Size,
  alpha: Size,
  area: Rect,
  y: Int,
  radius: Radius,
) -> List<u16> {
  proved require @is_around(window, area, y, radius) and channel < window.channels.size
  proved require window.weight_of(channel) == alpha
  claim are_means(result, window, channel, area, y, radius)

  bounds = window.area
  pixels = window.channels[channel].rows[y - bounds.top]
  (columns, weights) = (@columns[channel][..], @columns[alpha][..])
  var means = List.filled(area.width(), u16(0)), left = bounds.left, right = bounds.left
  var sum: i128 = 0, weight = 0  // At 16 bits, a square of 46,342 pixels a side overflows an Int.
  for x in area.left..area.right {
    invariant bounds.left <= left <= right <= bounds.right
    invariant left <= max(x - radius, bounds.left) and right <= x + radius
    invariant sum == area_sum(window, channel, left, right, @top, @bottom)
    invariant weight == area_sum(window, alpha, left, right, @top, @bottom)

    while right <= x + radius and right < bounds.right {
      sum += columns[right - bounds.left]
      weight += weights[right - bounds.left]
      right += 1
    }

    while left < x - radius {
      invariant sum == area_sum(window, channel, left, right, @top, @bottom)
      invariant weight == area_sum(window, alpha, left, right, @top, @bottom)

      proof one_pass.without_left(window, channel, left, right, @top, @bottom)
      proof one_pass.without_left(window, alpha, left, right, @top, @bottom)
      sum -= columns[left - bounds.left]
      weight -= weights[left - bounds.left]
      left += 1
    }

    pixel = pixels[x - bounds.left]
    means[x - area.left] = if weight == 0 { pixel } else { u16((sum + weight / 2) / weight) }
  }

  means
}
