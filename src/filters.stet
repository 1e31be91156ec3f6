// The filters. Each one makes a pixel from its old value and the mean of the square around it.
import ./geometry { Radius, Rect, max_length }
import ./patch { Patch }

pub type Percent = Int where 0 <= it <= max_length

pub type Filter =
  | blur(radius: Radius)
  | sharpen(radius: Radius, strength: Percent)
  | threshold(level: u16)
  | invert

pub Filter is Shown, FromText {
  misfit = "must be blur:RADIUS, sharpen:RADIUS[:PERCENT], threshold:LEVEL or invert"

  fn text(self) -> Text {
    match self {
      :blur(radius) => "blur:{radius}"
      :sharpen(radius, strength) => "sharpen:{radius}:{strength}"
      :threshold(level) => "threshold:{level}"
      :invert => "invert"
    }
  }

  fn read(text: Str) -> Filter? {
    match text.split(':').list() {
      ["blur", radius] => :blur(try Radius.of(try radius.to_int()))
      ["sharpen", radius] => :sharpen(try Radius.of(try radius.to_int()), 100)
      ["sharpen", radius, strength] =>
        :sharpen(try Radius.of(try radius.to_int()), try Percent.of(try strength.to_int()))
      ["threshold", level] => :threshold(try u16.of(try level.to_int()))
      ["invert"] => :invert
      else => none
    }
  }
}

// Returns how many pixels the filter reads on each side of the one that it makes.
pub fn Filter.border(self) -> Radius {
  match self {
    :blur(radius) | :sharpen(radius, _) => radius
    :threshold(_) | :invert => 0
  }
}

// `white` is the canvas's brightest value.
fn Filter.shade(self, pixel: u16, mean: u16, white: u16) -> u16 {
  value: Int = match self {
    :blur(_) => mean
    :sharpen(_, strength) => pixel + (Int(pixel) - mean) * strength / 100
    :threshold(level) => if pixel >= level { white } else { 0 }
    :invert => Int(white) - pixel
  }

  u16(value.clamp(0, white))  // Sharpening overshoots at an edge.
}

// Filters an area of `window`, as if the window were the whole image. The sums slide down and
// across, so each pixel of the window is added once and subtracted once, whatever the radius.
pub fn Filter.apply(self, window: Patch, area: Rect, white: u16) -> Patch {
  require window.area.covers(area)

  radius = @border()
  (first_x, end_x) = (area.left - window.area.left, area.right - window.area.left)
  var rows = List<List<u16>>()

  // This has the sum of each of the window's columns, over the rows in top..bottom.
  var columns = List.filled(window.area.width(), 0), top = 0, bottom = 0
  for y in area.top - window.area.top..area.bottom - window.area.top {
    while bottom <= y + radius and bottom < window.rows.size {
      add_row(edit columns, window.rows[bottom])
      bottom += 1
    }

    while top < y - radius {
      subtract_row(edit columns, window.rows[top])
      top += 1
    }

    rows.push(@apply_to_row(window.rows[y], first_x, end_x, columns, bottom - top, white))
  }

  Patch(area, rows)
}

// Filters pixels[first_x..end_x]. Each of `columns` is the sum of `height` pixels.
fn Filter.apply_to_row(
  self,
  pixels: [u16],
  first_x: Int,
  end_x: Int,
  columns: [Int],
  height: Int,
  white: u16,
) -> List<u16> {
  radius = @border()
  var row = List.filled(end_x - first_x, u16(0))
  var sum = 0, left = 0, right = 0  // This is the sum of columns[left..right].
  for x in first_x..end_x {
    while right <= x + radius and right < columns.size {
      sum += columns[right]
      right += 1
    }

    while left < x - radius {
      sum -= columns[left]
      left += 1
    }

    count = (right - left) * height
    row[x - first_x] = @shade(pixels[x], u16((sum + count / 2) / count), white)
  }

  row
}

fn add_row(edit sums: [Int], row: [u16]) {
  require sums.size == row.size

  for x in 0..sums.size { sums[x] += row[x] }
}

fn subtract_row(edit sums: [Int], row: [u16]) {
  require sums.size == row.size

  for x in 0..sums.size { sums[x] -= row[x] }
}
