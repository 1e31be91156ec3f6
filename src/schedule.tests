import sim
import ./model { AnyStack, Side }

type BatchSize = Int where 1 <= it <= 5

fn describe(step: Step) -> Text { "{step.stage}: make {step.tiles}, free {step.freed}" }

test "thin borders add up in pixels, and not in whole tiles" {
  grid = Grid { width: 100, height: 1, tile_size: 10 }
  output = Rect { left: 50, top: 0, right: 60, bottom: 1 }
  expect steps_for(grid, [:blur(2), :invert, :blur(1)], [output], 8).map(describe) == [
    "0: make [47,0,3,1, 50,0,10,1, 60,0,3,1], free []",
    "1: make [49,0,1,1, 50,0,10,1, 60,0,1,1], free [47,0,3,1, 50,0,10,1, 60,0,3,1]",
    "2: make [49,0,1,1, 50,0,10,1, 60,0,1,1], free [49,0,1,1, 50,0,10,1, 60,0,1,1]",
    "3: make [50,0,10,1], free [49,0,1,1, 50,0,10,1, 60,0,1,1]",
  ]
}

test "a tall image holds only a few rows of tiles at a time" {
  grid = Grid { width: 10, height: 1000, tile_size: 10 }
  var outputs = List<Rect>(), live = 0, most = 0
  grid.each_piece(grid.bounds(), (_, piece) => outputs.push(piece))
  for step in steps_for(grid, [:blur(3), :blur(3)], outputs, 1) {
    most = max(most, live + step.tiles.size)
    live += (if step.stage < 2 { step.tiles.size } else { 0 }) - step.freed.size
  }

  expect (most, live) == (6, 0)
}

// Returns whether a tile is near enough to a pixel to read it.
fn reads(tile: Rect, border: Int, x: Int, y: Int) -> Bool {
  tile.left - border <= x < tile.right + border and tile.top - border <= y < tile.bottom + border
}

fn pixels_of(area: Rect) -> List<(Int, Int)> {
  List.filled_by(area.size(), i => (area.left + i % area.width(), area.top + i / area.width()))
}

test "each tile is made once, before its first use, and is freed by its last" (
  width: Side,
  height: Side,
  tile_size: Side,
  any_stack: AnyStack,
  batch_size: BatchSize,
) {
  grid = Grid { width, height, tile_size }
  stack = any_stack.map(filter => filter.filter())
  var outputs = List<Rect>()
  grid.each_piece(grid.bounds(), (_, piece) => if Sim.below(3) > 0 { outputs.push(piece) })

  var live = List.filled(stack.size + 1, Set<(Int, Int)>()), made = Set<(Int, Cell)>()
  steps = steps_for(grid, stack, outputs, batch_size)
  for step in steps {
    expect 1 <= step.tiles.size <= batch_size
    for tile in step.tiles {
      expect made.add((step.stage, grid.cell_of(tile)))
      live[step.stage].extend(pixels_of(tile))
    }

    if step.stage == 0 { continue }
    border = stack[step.stage - 1].border()
    read = Set.of(pixels_of(grid.bounds())
      .filter(((x, y)) => { step.tiles.any(tile => reads(tile, border, x, y)) }))

    expect live[step.stage - 1].has_all(read)
    for tile in step.freed {
      expect pixels_of(tile).any(pixel => read.has(pixel))
      for pixel in pixels_of(tile) { expect live[step.stage - 1].swap_remove(pixel) }
    }
  }

  expect live[..stack.size].all(pixels => pixels.is_empty())
  expect steps.filter(step => step.stage == stack.size).flat_map(step => step.tiles) == outputs
}
