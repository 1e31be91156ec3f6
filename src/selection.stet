// Which pixels a job may change: any number of rectangles, and a mask.
import ./cancel
import ./geometry { Rect, is_in }
import ./patch { Patch }

// One bit for each pixel of the canvas. `bounds` covers those that are set.
pub type Mask { rows: List<List<u64>> = [], bounds: Rect? = none }
  claim every x: Int, y: Int {
    if is_set(@rows, x, y) { @bounds is some(bounds) and is_in(bounds, x, y) }
  }

spec fn is_set(rows: [List<u64>], x: Int, y: Int) -> Bool {
  0 <= y < rows.size and has_bit(rows[y], x)
}

spec fn has_bit(words: [u64], x: Int) -> Bool {
  0 <= x < 64 * words.size and ((words[x / 64] >> (x % 64)) & 1) == 1
}

pub fn Mask.new() -> Mask { Mask {} }

pub spec fn Mask.height(self) -> Int { @rows.size }

pub fn Mask.is_used(self) -> Bool { not @rows.is_empty() }

fn bits_for(pixels: [u16]) -> List<u64> {
  claim every x: Int {
    has_bit(result, x) == (0 <= x < pixels.size and pixels[x] != 0)
  }

  var words = List.filled(pixels.size.ceil_div(64), u64(0))
  for x, pixel in pixels {
    invariant every i: Int { has_bit(words, i) == (0 <= i < x and pixels[i] != 0) }

    words[x / 64] |= u64(pixel != 0) << (x % 64)
  }

  words
}

// Adds the next row. Any pixel that isn't black is selected.
pub fn Mask.add_row(edit self, pixels: [u16]) {
  claim @height() == (old self).height() + 1
  claim every x: Int, y: Int {
    @selects(x, y)
      == if y == (old self).height() {
        0 <= x < pixels.size and pixels[x] != 0
      } else {
        (old self).selects(x, y)
      }
  }

  if pixels.find_where(pixel => pixel != 0) is some(left)
      and pixels.find_last_where(pixel => pixel != 0) is some(last) {
    @bounds = Rect { left, top: @rows.size, right: last + 1, bottom: @rows.size + 1 }.hull(@bounds)
  }

  @rows.push(bits_for(pixels))
}

pub spec fn Mask.selects(self, x: Int, y: Int) -> Bool { is_set(@rows, x, y) }

fn Mask.has(self, x: Int, y: Int) -> Bool {
  claim result == @selects(x, y)

  @bounds is some(bounds) and bounds.has(x, y) and ((@rows[y][x / 64] >> (x % 64)) & 1) == 1
}

// Returns a part of the area that covers its selected pixels, or none if there aren't any.
fn Mask.bounds_in(self, area: Rect) -> Rect? {
  claim if result is some(bounds) { area.covers(bounds) }
  claim every x: Int, y: Int {
    if is_in(area, x, y) and @selects(x, y) { result is some(bounds) and is_in(bounds, x, y) }
  }

  part = try area.overlap(try @bounds)
  for y in part.top..part.bottom {
    var x = part.left
    while x < part.right {
      invariant x >= part.left and every i in part.left..x { not @selects(i, y) }

      if @has(x, y) { return part }
      x += if @rows[y][x / 64] == 0 { 64 - x % 64 } else { 1 }
    }
  }

  none
}

// Copies the pixels of `filtered` that the mask selects to `tile`.
fn Mask.paint(self, edit tile: Patch, filtered: Patch) {
  require tile.area == filtered.area
  claim tile.area == filtered.area
  claim every x: Int, y: Int {
    if succeeds {
      tile.pixel(x, y) == if @selects(x, y) { filtered.pixel(x, y) } else { (old tile).pixel(x, y) }
    }
  }

  part = @bounds_in(filtered.area) else return
  for y in part.top..part.bottom {
    cancel.check_at_row(y)
    for x in part.left..part.right {
      invariant every i: Int, j: Int {
        tile.pixel(i, j)
          == if @selects(i, j) and (j < y or (j == y and i < x)) {
            filtered.pixel(i, j)
          } else {
            (old tile).pixel(i, j)
          }
      }

      if @has(x, y) { tile.set(x, y, filtered.at(x, y)) }
    }
  }
}

// Moves `ends` past row `y`, for each column whose pixel there is selected. They start at `left`.
fn Mask.mark(self, edit ends: [u32], left: Int, y: Int) {
  claim every i in 0..ends.size {
    ends[i] == if @selects(left + i, y) { max((old ends)[i], y + 1) } else { (old ends)[i] }
  }

  row = Rect { left, top: y, right: left + ends.size, bottom: y + 1 }
  part = @bounds?.overlap(row) else return
  var x = part.left
  while x < part.right {
    invariant every i in 0..ends.size {
      ends[i]
        == if left + i < x and @selects(left + i, y) {
          max((old ends)[i], y + 1)
        } else {
          (old ends)[i]
        }
    }

    next = min(x + 64 - x % 64, part.right)
    raise_where(edit ends[x - left..next - left], @rows[y][x / 64] >> (x % 64), u32(y + 1))
    x = next
  }
}

// This is the order in which a Sweep meets them.
pub type TopDown = List<Rect> where it.is_sorted_by(rectangle => rectangle.top)

pub data Selection { rectangles: TopDown, mask: Mask = Mask() }

pub fn Selection.new(take rectangles: List<Rect>, take mask: Mask = Mask()) -> Selection {
  rectangles.sort_by(rectangle => rectangle.top)
  Selection { rectangles, mask }
}

pub spec fn Selection.selects(self, x: Int, y: Int) -> Bool {
  @mask.selects(x, y) or any rectangle in @rectangles { is_in(rectangle, x, y) }
}

// Returns a part of the area that covers its selected pixels, or none if there aren't any.
pub fn Selection.bounds_in(self, area: Rect) -> Rect? {
  claim if result is some(found) { area.covers(found) }
  claim every x: Int, y: Int {
    if is_in(area, x, y) and @selects(x, y) { result is some(found) and is_in(found, x, y) }
  }

  var bounds = @mask.bounds_in(area)
  for done, rectangle in @rectangles {
    invariant every x: Int, y: Int {
      if is_in(area, x, y)
          and (@mask.selects(x, y) or any i in 0..done { is_in(@rectangles[i], x, y) }) {
        bounds is some(found) and is_in(found, x, y)
      }
    }

    if rectangle.overlap(area) is some(part) { bounds = part.hull(bounds) }
  }

  bounds
}

// Copies the selected pixels of `filtered` to `tile`.
pub fn Selection.paint(self, edit tile: Patch, filtered: Patch) {
  require tile.area == filtered.area
  claim tile.area == filtered.area

  // Every selected pixel is filtered, and no other changes.
  claim every x: Int, y: Int {
    if succeeds {
      tile.pixel(x, y) == if @selects(x, y) { filtered.pixel(x, y) } else { (old tile).pixel(x, y) }
    }
  }

  @mask.paint(edit tile, filtered)
  for done, rectangle in @rectangles {
    invariant every x: Int, y: Int {
      tile.pixel(x, y)
        == if @mask.selects(x, y) or any i in 0..done { is_in(@rectangles[i], x, y) } {
          filtered.pixel(x, y)
        } else {
          (old tile).pixel(x, y)
        }
    }

    if rectangle.overlap(filtered.area) is some(part) {
      cancel.check()
      tile.paste(filtered, part)
    }
  }
}

// Finds an area's selected pixels a row at a time, from the top, and looks at each rectangle once.
// `y` is the next row. Each column is known to be selected from there until its row in `ends`.
pub type Sweep {
  pub readonly area: Rect,
  pub readonly y: Int,
  rectangles_seen: Size,
  ends: List<u32>,
}
  claim @ends.size == @area.right - @area.left

// True if `ends` has just what the rectangles that were seen select, from the next row down.
pub spec fn Sweep.is_of(self, selection: Selection) -> Bool {
  @rectangles_seen <= selection.rectangles.size
    and (every k in 0..@rectangles_seen { selection.rectangles[k].top <= @y })
    and every i in 0..@ends.size {
      every y in @y..@area.bottom {
        (y < @ends[i])
          == any k in 0..@rectangles_seen { is_in(selection.rectangles[k], @area.left + i, y) }
      }
    }
}

pub fn Sweep.new(area: Rect) -> Sweep {
  claim result.area == area and result.y == area.top
  claim every selection: Selection { result.is_of(selection) }

  Sweep { area, y: area.top, rectangles_seen: 0, ends: List.filled(area.width(), u32(area.top)) }
}

// Passes the next row, and adds `step` to the count of each column whose pixel there is selected.
pub fn Sweep.count_row(edit self, selection: Selection, edit counts: [i16], step: i16) {
  require counts.size == @ends.size
  proved require @is_of(selection) and @area.top <= @y < @area.bottom
  claim if succeeds {
    @is_of(selection) and @area == old @area and @y == old @y + 1
  }

  claim every i in 0..counts.size {
    if succeeds {
      counts[i]
        == (old counts)[i] + if selection.selects(@area.left + i, old @y) { step } else { 0 }
    }
  }

  while selection.rectangles.get(@rectangles_seen) is some(rectangle) and rectangle.top <= @y {
    invariant @is_of(selection)

    if rectangle.overlap(@area) is some(part) {
      cancel.check()
      raise(edit @ends[part.left - @area.left..part.right - @area.left], u32(part.bottom))
    }

    @rectangles_seen += 1
  }

  selection.mask.mark(edit @ends, @area.left, @y)
  y = u32(@y)
  for i, end in @ends {
    counts[i] += if y < end { step } else { 0 }
  }

  @y += 1
}

fn raise(edit ends: [u32], least: u32) {
  claim every i in 0..ends.size { ends[i] == max((old ends)[i], least) }

  for edit end in ends { end = max(end, least) }
}

// Raises each end whose bit is set. A branch on each bit would be slow for a speckled mask.
fn raise_where(edit ends: [u32], bits: u64, least: u32) {
  require ends.size <= 64
  claim every i in 0..ends.size {
    ends[i] == if ((bits >> i) & 1) == 1 { max((old ends)[i], least) } else { (old ends)[i] }
  }

  if bits == 0 { return }
  if ~bits == 0 { return raise(edit ends, least) }
  for i in 0..ends.size { ends[i] = max(ends[i], least * u32((bits >> i) & 1)) }
}
