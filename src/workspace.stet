// The tiles that are alive partway through a pass, and how the next ones are made from them.
import ./cancel
import ./filters { Filter, Shading }
import ./geometry { Cell, Grid, Rect, is_in }
import ./one_pass { are_stages, filtered }
import ./patch { Patch }
import ./picture { ChannelCount, Picture }
import ./schedule { window_of }

// `live[k]` has the tiles of stage k, which are the input of stack[k].
pub type Workspace {
  pub readonly grid: Grid,
  pub readonly depth: ChannelCount,
  pub readonly stack: List<Filter>,
  pub readonly shading: Shading,
  live: List<Map<Cell, Picture>>,
}
  claim @live.size == @stack.size
  claim every method {
    @grid == old @grid
      and @depth == old @depth
      and @stack == old @stack
      and @shading == old @shading
  }

pub fn Workspace.new(
  grid: Grid,
  depth: ChannelCount,
  take stack: List<Filter>,
  shading: Shading,
) -> Workspace {
  claim result.grid == grid
    and result.depth == depth
    and result.stack == stack
    and result.shading == shading
  claim every stages: List<Picture> {
    if are_stages(stages, grid.bounds(), depth, stack, shading) { result.follows(stages) }
  }

  live = List.filled(stack.size, Map<Cell, Picture>())
  Workspace { grid, depth, stack, shading, live }
}

// True if all of a stage's live tiles are parts of `image`, which is as large as the canvas.
pub spec fn Workspace.holds_parts_of(self, stage: Size, image: Picture) -> Bool {
  image.area == @grid.bounds()
    and image.channels.size == @depth
    and stage < @live.size
    and every _, tile in @live[stage] { tile.is_part_of(image) }
}

// True if these are the stages of filtering a whole image, and each live tile is part of its own.
pub spec fn Workspace.follows(self, stages: [Picture]) -> Bool {
  are_stages(stages, @grid.bounds(), @depth, @stack, @shading)
    and every stage in 0..@stack.size { @holds_parts_of(stage, stages[stage]) }
}

pub fn Workspace.keep(edit self, stage: Size, take tile: Picture) {
  claim every stages: List<Picture> {
    if (old self).follows(stages) and tile.is_part_of(stages[stage]) { @follows(stages) }
  }

  cell = @grid.cell_of(tile.area)
  @live[stage][cell] = tile
}

pub fn Workspace.free(edit self, stage: Size, tile: Rect) {
  claim every stages: List<Picture> {
    if (old self).follows(stages) { @follows(stages) }
  }

  _ = @live[stage].swap_remove(@grid.cell_of(tile))
}

// Copies an area out of a stage's tiles.
fn Workspace.gather(self, stage: Size, area: Rect) -> Picture {
  claim if succeeds { result.area == area }
  claim every image: Picture {
    if succeeds and @holds_parts_of(stage, image) { result.is_part_of(image) }
  }

  var channels = List<Patch>()
  for channel in 0..@depth { channels.push(@gather_channel(stage, channel, area)) }
  Picture(area, channels)
}

fn Workspace.gather_channel(self, stage: Size, channel: Size, area: Rect) -> Patch {
  require channel < @depth
  claim if succeeds { result.area == area }
  claim every image: Picture {
    if succeeds and @holds_parts_of(stage, image) { result.is_part_of(image.channels[channel]) }
  }

  var window = Patch.black(area)
  cells = @grid.cells_under(area)
  for row in cells.top..cells.bottom {
    invariant every image: Picture, x: Int, y: Int {
      if @holds_parts_of(stage, image) and is_in(area, x, y) and y < row * @grid.tile_size {
        window.pixel(x, y) == image.sample(channel, x, y)
      }
    }

    cancel.check()
    for column in cells.left..cells.right {
      invariant every image: Picture, x: Int, y: Int {
        if @holds_parts_of(stage, image)
            and is_in(area, x, y)
            and (y < row * @grid.tile_size
              or (y < (row + 1) * @grid.tile_size and x < column * @grid.tile_size)) {
          window.pixel(x, y) == image.sample(channel, x, y)
        }
      }

      cell = Cell { row, column }
      tile = @live[stage].get(cell) else panic("the schedule keeps a tile until its last use")
      window.paste(tile.channels[channel], @grid.piece(area, cell))
    }
  }

  window
}

// Makes a tile of a stage after the first, from the live tiles of the stage before.
pub fn Workspace.make_tile(self, stage: Size, area: Rect) -> Picture {
  require 1 <= stage <= @stack.size
  claim if succeeds { result.area == area }

  // Whatever the tile size, the tile has the pixels that filtering the whole image would give.
  claim every image: Picture, channel: Int, x: Int, y: Int {
    if succeeds
        and @holds_parts_of(stage - 1, image)
        and 0 <= channel < @depth
        and is_in(area, x, y) {
      result.sample(channel, x, y) == filtered(image, @stack[stage - 1], @shading, channel, x, y)
    }
  }

  // So it's part of what the stack's first `stage` filters make of the whole image.
  claim every stages: List<Picture> {
    if succeeds and @follows(stages) { result.is_part_of(stages[stage]) }
  }

  filter = @stack[stage - 1]
  window = @gather(stage - 1, window_of(@grid, filter, area))
  prove every image: Picture, channel: Int, x: Int, y: Int {
    if @holds_parts_of(stage - 1, image) and 0 <= channel < @depth and is_in(area, x, y) {
      filtered(window, filter, @shading, channel, x, y)
        == filtered(image, filter, @shading, channel, x, y)
    }
  } by {
    one_pass.border_is_enough(window, image, area, filter, @shading, channel, x, y)
  }

  filter.apply(window, area, @shading)
}
