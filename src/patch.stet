// One channel of a rectangle of pixels, which knows where on the canvas it belongs.
import ./geometry { Rect, is_in }

pub type Patch { pub readonly area: Rect, pub readonly rows: List<List<u16>> }
  claim @rows.size == @area.bottom - @area.top
  claim every row in @rows { row.size == @area.right - @area.left }

pub fn Patch.new(area: Rect, take rows: List<List<u16>>) -> Patch {
  require rows.size == area.height(), rows.all(row => row.size == area.width())
  claim result.area == area and result.rows == old rows

  Patch { area, rows }
}

pub fn Patch.black(area: Rect) -> Patch {
  claim result.area == area

  Patch { area, rows: List.filled_by(area.height(), _ => List.filled(area.width(), u16(0))) }
}

// The pixel at a position on the canvas, for claims. It's 0 outside the patch.
pub spec fn Patch.pixel(self, x: Int, y: Int) -> Int {
  if is_in(@area, x, y) { @rows[y - @area.top][x - @area.left] } else { 0 }
}

pub spec fn Patch.is_part_of(self, image: Patch) -> Bool {
  every x: Int, y: Int {
    if is_in(@area, x, y) { @pixel(x, y) == image.pixel(x, y) }
  }
}

// Returns the pixel at a position on the canvas.
pub fn Patch.at(self, x: Int, y: Int) -> u16 { @rows[y - @area.top][x - @area.left] }

// Returns the part of row `y` that's in the area's columns.
pub fn Patch.row_in(self, area: Rect, y: Int) -> [u16] {
  @rows[y - @area.top][area.left - @area.left..area.right - @area.left]
}

pub fn Patch.set(edit self, x: Int, y: Int, pixel: u16) {
  claim @area == old @area
  claim every other_x: Int, other_y: Int {
    @pixel(other_x, other_y)
      == if other_x == x and other_y == y { pixel } else { (old self).pixel(other_x, other_y) }
  }

  @rows[y - @area.top][x - @area.left] = pixel
}

// Copies one part of the canvas from another patch.
pub fn Patch.paste(edit self, source: Patch, part: Rect) {
  require @area.covers(part), source.area.covers(part)
  claim @area == old @area
  claim every x: Int, y: Int {
    @pixel(x, y) == if is_in(part, x, y) { source.pixel(x, y) } else { (old self).pixel(x, y) }
  }

  (to, from) = (part.left - @area.left, part.left - source.area.left)
  for y in part.top..part.bottom {
    pixels = source.rows[y - source.area.top][from..from + part.width()]
    @rows[y - @area.top][to..to + part.width()].copy_from(pixels)
  }
}

test "pasting goes by positions on the canvas" {
  var target = Patch.black(Rect { left: 1, top: 1, right: 4, bottom: 3 })
  source = Patch(Rect { left: 2, top: 0, right: 5, bottom: 2 }, [[1, 2, 3], [4, 5, 6]])
  target.paste(source, Rect { left: 3, top: 1, right: 4, bottom: 2 })
  expect target.rows == [[0, 0, 5], [0, 0, 0]]
  expect target.at(3, 1) == source.at(3, 1)
}
