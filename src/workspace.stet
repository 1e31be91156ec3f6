// The tiles that are alive partway through a pass, and how the next ones are made from them.
import ./filters { Filter }
import ./geometry { Cell, Grid, Rect }
import ./patch { Patch }
import ./schedule { window_of }

// `live[k]` has the tiles of stage k, which are the input of stack[k].
pub type Workspace { grid: Grid, stack: List<Filter>, white: u16, live: List<Map<Cell, Patch>> }

pub fn Workspace.new(grid: Grid, take stack: List<Filter>, white: u16) -> Workspace {
  live = List.filled(stack.size, Map<Cell, Patch>())
  Workspace { grid, stack, white, live }
}

pub fn Workspace.keep(edit self, stage: Size, take tile: Patch) {
  cell = @grid.cell_of(tile.area)
  @live[stage][cell] = tile
}

pub fn Workspace.free(edit self, stage: Size, tile: Rect) {
  _ = @live[stage].swap_remove(@grid.cell_of(tile))
}

// Copies an area out of a stage's tiles.
fn Workspace.gather(self, stage: Size, area: Rect) -> Patch {
  var window = Patch.black(area)
  @grid.each_piece(area, (cell, piece) => {
    tile = @live[stage].get(cell) else panic("the schedule keeps a tile until its last use")
    window.paste(tile, piece)
  })

  window
}

// Makes a tile of a stage after the first, from the live tiles of the stage before.
pub fn Workspace.make_tile(self, stage: Size, area: Rect) -> Patch {
  require 1 <= stage <= @stack.size

  filter = @stack[stage - 1]
  filter.apply(@gather(stage - 1, window_of(@grid, filter, area)), area, @white)
}
