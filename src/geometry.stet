// Rectangles of pixels, and the grid that cuts a canvas into tiles.

// Every length is at most this, so that an area always fits in an Int.
pub const max_length = 1_000_000_000

pub type Length = Int where 1 <= it <= max_length
pub type Radius = Int where 0 <= it <= max_length

// The points with left <= x < right and top <= y < bottom. A Rect is never empty.
pub data Rect { left: Int, top: Int, right: Int, bottom: Int } where left < right, top < bottom

pub spec fn is_in(area: Rect, x: Int, y: Int) -> Bool {
  area.left <= x < area.right and area.top <= y < area.bottom
}

pub spec fn is_in_any(areas: [Rect], x: Int, y: Int) -> Bool {
  any area in areas { is_in(area, x, y) }
}

pub fn Rect.of_size(width: Length, height: Length) -> Rect {
  Rect { left: 0, top: 0, right: width, bottom: height }
}

pub fn Rect.width(self) -> Int { @right - @left }
pub fn Rect.height(self) -> Int { @bottom - @top }
pub fn Rect.size(self) -> Int { @width() * @height() }

pub fn Rect.has(self, x: Int, y: Int) -> Bool { @left <= x < @right and @top <= y < @bottom }

pub fn Rect.covers(self, other: Rect) -> Bool {
  @left <= other.left and other.right <= @right and @top <= other.top and other.bottom <= @bottom
}

pub fn Rect.overlap(self, other: Rect) -> Rect? {
  (left, right) = (max(@left, other.left), min(@right, other.right))
  (top, bottom) = (max(@top, other.top), min(@bottom, other.bottom))
  if left < right and top < bottom { Rect { left, top, right, bottom } } else { none }
}

// Returns the smallest rectangle that covers both.
pub fn Rect.hull(self, other: Rect?) -> Rect {
  second = other else return self
  Rect {
    left: min(@left, second.left),
    top: min(@top, second.top),
    right: max(@right, second.right),
    bottom: max(@bottom, second.bottom),
  }
}

// Adds a border on every side, as far as `bounds` reaches.
pub fn Rect.with_border(self, radius: Radius, bounds: Rect) -> Rect {
  require bounds.covers(self)

  Rect {
    left: max(@left - radius, bounds.left),
    top: max(@top - radius, bounds.top),
    right: min(@right + radius, bounds.right),
    bottom: min(@bottom + radius, bounds.bottom),
  }
}

// A rectangle is written as X,Y,WIDTH,HEIGHT. It may start above or to the left of the canvas.
pub Rect is Shown, FromText {
  misfit = "must be X,Y,WIDTH,HEIGHT, with a width and a height of at least 1"

  fn text(self) -> Text { "{@left},{@top},{@width()},{@height()}" }

  fn read(text: Str) -> Rect? {
    [x, y, width, height] = text.split(',').list() else return none
    (left, top) = (try x.to_int(), try y.to_int())
    if not (-max_length <= left <= max_length and -max_length <= top <= max_length) { return none }

    right = left + try Length.of(try width.to_int())
    bottom = top + try Length.of(try height.to_int())
    Rect { left, top, right, bottom }
  }
}

// A tile's place in the grid. Cells are in reading order.
pub data Cell { row: Int, column: Int }
pub Cell is Ordered

// Square tiles that start at the canvas's top left corner. Those at the far edges may be smaller.
pub data Grid { width: Length, height: Length, tile_size: Length }

pub fn Grid.bounds(self) -> Rect { Rect.of_size(@width, @height) }

// Returns the cell of an area's top left pixel.
pub fn Grid.cell_of(self, area: Rect) -> Cell {
  Cell { row: area.top / @tile_size, column: area.left / @tile_size }
}

// Returns the cells that an area of the canvas touches, as a rectangle of columns and rows.
pub fn Grid.cells_under(self, area: Rect) -> Rect {
  require @bounds().covers(area)

  Rect {
    left: area.left / @tile_size,
    top: area.top / @tile_size,
    right: (area.right - 1) / @tile_size + 1,
    bottom: (area.bottom - 1) / @tile_size + 1,
  }
}

// True if the position is on the canvas, and its tile has a pixel in the area.
pub spec fn Grid.tile_touches(self, area: Rect, x: Int, y: Int) -> Bool {
  (left, top) = (x / @tile_size * @tile_size, y / @tile_size * @tile_size)
  is_in(@bounds(), x, y)
    and max(left, area.left) < min(min(left + @tile_size, @width), area.right)
    and max(top, area.top) < min(min(top + @tile_size, @height), area.bottom)
}

// Widens an area of the canvas to the edges of the tiles that it touches.
pub fn Grid.whole_tiles(self, area: Rect) -> Rect {
  claim @bounds().covers(result)
  claim every x: Int, y: Int { is_in(result, x, y) == @tile_touches(area, x, y) }

  cells = @cells_under(area)
  Rect {
    left: cells.left * @tile_size,
    top: cells.top * @tile_size,
    right: min(cells.right * @tile_size, @width),
    bottom: min(cells.bottom * @tile_size, @height),
  }
}

// Cuts an area of the canvas along the grid's lines, and passes on the pieces in reading order.
pub fn Grid.each_piece(self, area: Rect, visit: fn(Cell, Rect)) {
  cells = @cells_under(area)
  for row in cells.top..cells.bottom {
    for column in cells.left..cells.right {
      cell = Cell { row, column }
      visit(cell, @piece(area, cell))
    }
  }
}

// Returns the part of an area that lies in one of the cells under it.
pub fn Grid.piece(self, area: Rect, cell: Cell) -> Rect {
  Rect {
    left: max(area.left, cell.column * @tile_size),
    top: max(area.top, cell.row * @tile_size),
    right: min(area.right, (cell.column + 1) * @tile_size),
    bottom: min(area.bottom, (cell.row + 1) * @tile_size),
  }
}
