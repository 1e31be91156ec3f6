// The tiles that are alive partway through a pass, and how the next ones are made from them.
import ./filters { Filter }
import ./geometry { Cell, Grid, Rect, is_in }
import ./one_pass { filtered }
import ./patch { Patch }
import ./schedule { window_of }

// `live[k]` has the tiles of stage k, which are the input of stack[k].
pub type Workspace { grid: Grid, stack: List<Filter>, white: u16, live: List<Map<Cell, Patch>> }

pub fn Workspace.new(grid: Grid, take stack: List<Filter>, white: u16) -> Workspace {
  live = List.filled(stack.size, Map<Cell, Patch>())
  Workspace { grid, stack, white, live }
}

// True if all of a stage's live tiles are parts of `image`, which is as large as the canvas.
pub spec fn Workspace.holds_parts_of(self, stage: Size, image: Patch) -> Bool {
  image.area == @grid.bounds()
    and stage < @live.size
    and every _, tile in @live[stage] { tile.is_part_of(image) }
}

pub fn Workspace.keep(edit self, stage: Size, take tile: Patch) {
  cell = @grid.cell_of(tile.area)
  @live[stage][cell] = tile
}

pub fn Workspace.free(edit self, stage: Size, tile: Rect) {
  _ = @live[stage].swap_remove(@grid.cell_of(tile))
}

// Copies an area out of a stage's tiles.
fn Workspace.gather(self, stage: Size, area: Rect) -> Patch {
  claim result.area == area
  claim every image: Patch {
    if @holds_parts_of(stage, image) { result.is_part_of(image) }
  }

  var window = Patch.black(area)
  cells = @grid.cells_under(area)
  for row in cells.top..cells.bottom {
    invariant every image: Patch, x: Int, y: Int {
      if @holds_parts_of(stage, image) and is_in(area, x, y) and y < row * @grid.tile_size {
        window.pixel(x, y) == image.pixel(x, y)
      }
    }

    for column in cells.left..cells.right {
      invariant every image: Patch, x: Int, y: Int {
        if @holds_parts_of(stage, image)
            and is_in(area, x, y)
            and (y < row * @grid.tile_size
              or (y < (row + 1) * @grid.tile_size and x < column * @grid.tile_size)) {
          window.pixel(x, y) == image.pixel(x, y)
        }
      }

      cell = Cell { row, column }
      tile = @live[stage].get(cell) else panic("the schedule keeps a tile until its last use")
      window.paste(tile, @grid.piece(area, cell))
    }
  }

  window
}

// Makes a tile of a stage after the first, from the live tiles of the stage before.
pub fn Workspace.make_tile(self, stage: Size, area: Rect) -> Patch {
  require 1 <= stage <= @stack.size
  claim result.area == area

  // Whatever the tile size, the tile has the pixels that filtering the whole image would give.
  claim every image: Patch, x: Int, y: Int {
    if @holds_parts_of(stage - 1, image) and is_in(area, x, y) {
      result.pixel(x, y) == filtered(image, @stack[stage - 1], @white, x, y)
    }
  }

  filter = @stack[stage - 1]
  window = @gather(stage - 1, window_of(@grid, filter, area))
  prove every image: Patch, x: Int, y: Int {
    if @holds_parts_of(stage - 1, image) and is_in(area, x, y) {
      filtered(window, filter, @white, x, y) == filtered(image, filter, @white, x, y)
    }
  } by {
    one_pass.border_is_enough(window, image, area, filter, @white, x, y)
  }

  filter.apply(window, area, @white)
}
