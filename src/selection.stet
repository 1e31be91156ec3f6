// Which pixels a job may change: any number of rectangles, and a mask.
import ./geometry { Rect }
import ./patch { Patch }

// One bit for each pixel of the canvas. `bounds` covers those that are set.
pub type Mask { rows: List<List<u64>> = [], bounds: Rect? = none }

pub fn Mask.new() -> Mask { Mask {} }

pub fn Mask.is_used(self) -> Bool { not @rows.is_empty() }

// Adds the next row. Any pixel that isn't black is selected.
pub fn Mask.add_row(edit self, pixels: [u16]) {
  var words = List.filled(pixels.size.ceil_div(64), u64(0))
  for x, pixel in pixels { words[x / 64] |= u64(pixel != 0) << (x % 64) }

  if pixels.find_where(pixel => pixel != 0) is some(left)
      and pixels.find_last_where(pixel => pixel != 0) is some(last) {
    @bounds = Rect { left, top: @rows.size, right: last + 1, bottom: @rows.size + 1 }.hull(@bounds)
  }

  @rows.push(words)
}

fn Mask.has(self, x: Int, y: Int) -> Bool {
  @bounds is some(bounds) and bounds.has(x, y) and ((@rows[y][x / 64] >> (x % 64)) & 1) == 1
}

// Returns a part of the area that covers its selected pixels, or none if there aren't any.
fn Mask.bounds_in(self, area: Rect) -> Rect? {
  part = try area.overlap(try @bounds)
  for y in part.top..part.bottom {
    var x = part.left
    while x < part.right {
      if @has(x, y) { return part }
      x += if @rows[y][x / 64] == 0 { 64 - x % 64 } else { 1 }
    }
  }

  none
}

pub data Selection { rectangles: List<Rect>, mask: Mask = Mask() }

// Returns a part of the area that covers its selected pixels, or none if there aren't any.
pub fn Selection.bounds_in(self, area: Rect) -> Rect? {
  var bounds = @mask.bounds_in(area)
  for rectangle in @rectangles {
    if rectangle.overlap(area) is some(part) { bounds = part.hull(bounds) }
  }

  bounds
}

// Copies the selected pixels of `filtered` to `tile`.
pub fn Selection.paint(self, edit tile: Patch, filtered: Patch) {
  require tile.area == filtered.area

  for rectangle in @rectangles {
    if rectangle.overlap(filtered.area) is some(part) { tile.paste(filtered, part) }
  }

  part = @mask.bounds_in(filtered.area) else return
  for y in part.top..part.bottom {
    for x in part.left..part.right {
      if @mask.has(x, y) { tile.set(x, y, filtered.at(x, y)) }
    }
  }
}
