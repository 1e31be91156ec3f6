// Works backward from some finished tiles to those that each stage needs, and puts them in order.
//
// Stage 0 reads the canvas, and stage k applies the stack's k-th filter to stage k - 1. A tile here
// is just the part of a grid cell that something needs, so thin borders don't cost whole cells.
import ./cancel
import ./filters { Filter }
import ./geometry { Cell, Grid, Rect, is_in, is_in_any }

// A batch of one stage's tiles, which can all be made at once. `freed` lists the tiles of the stage
// before that this step is the last to read.
pub data Step { stage: Size, tiles: List<Rect>, freed: List<Rect> = [] }

pub spec fn Step.makes(self, stage: Int, x: Int, y: Int) -> Bool {
  @stage == stage and is_in_any(@tiles, x, y)
}

pub spec fn any_makes(steps: [Step], stage: Int, x: Int, y: Int) -> Bool {
  any step in steps { step.makes(stage, x, y) }
}

spec fn are_of_stage(steps: [Step], stage: Int) -> Bool {
  every step in steps { step.stage == stage }
}

// `last_reader` is a position among the next stage's tiles.
data Input { area: Rect, last_reader: Size }

// Returns the pixels that a filter reads to make a tile.
pub fn window_of(grid: Grid, filter: Filter, tile: Rect) -> Rect {
  tile.with_border(filter.border(), grid.bounds())
}

// Cuts off a window's right end, if a later one covers that. Returns none if nothing is left.
fn part_before(window: Rect, later: Rect?) -> Rect? {
  claim if result is some(part) { window.covers(part) }
  claim every x: Int, y: Int {
    if is_in(window, x, y) {
      (result is some(part) and is_in(part, x, y)) or (later is some(other) and is_in(other, x, y))
    }
  }

  common = later?.overlap(window) else return window
  if common == window { return none }
  if common == (Rect { ..window, left: common.left }) {
    Rect { ..window, right: common.left }
  } else {
    window
  }
}

// Returns the tiles that a filter reads to make `tiles`, in reading order.
fn inputs_of(grid: Grid, filter: Filter, tiles: [Rect]) -> List<Input> {
  var hull: Rect? = none
  for tile in tiles { hull = tile.hull(hull) }
  cells = grid.cells_under(window_of(grid, filter, hull else return []))

  // This has a place for each cell. A Map would have to be sorted, and a cancel can't stop that.
  var rows = List<List<Input?>>.filled(cells.height(), []), later: Rect? = none
  for reader, tile in reverse tiles {
    cancel.check()

    // Neighbors read nearly the same cells, and a wide border has too many to visit for each.
    window = window_of(grid, filter, tile)
    unread = part_before(window, replace(edit later, window)) else continue
    grid.each_piece(unread, (cell, piece) => {
      edit row = rows[cell.row - cells.top]
      row.grow_to(cells.width(), none)
      edit input = row[cell.column - cells.left]
      input = Input { area: piece.hull(input?.area), last_reader: input?.last_reader else reader }
    })
  }

  var inputs = List<Input>()
  for row in take rows {
    cancel.check()
    inputs.append(row.filter_map(input => input))
  }

  inputs
}

fn batches(stage: Size, tiles: [Rect], batch_size: Size) -> Deque<Step> {
  claim if succeeds { are_of_stage(result.items(), stage) }
  claim every x: Int, y: Int {
    if succeeds {
      any_makes(result.items(), stage, x, y) == is_in_any(tiles, x, y)
    }
  }

  var steps = Deque<Step>(), start = 0
  while start < tiles.size {
    cancel.check()
    end = min(start + batch_size, tiles.size)
    steps.push_back(Step { stage, tiles: tiles[start..end] })
    start = end
  }

  steps
}

// Has each input freed by the batch of its last reader.
fn free_at_last_use(edit steps: Deque<Step>, inputs: [Input], batch_size: Size) {
  claim steps.size == old steps.size
  claim every i in 0..steps.size {
    steps[i].stage == (old steps)[i].stage and steps[i].tiles == (old steps)[i].tiles
  }

  for input in inputs {
    cancel.check()
    steps[input.last_reader / batch_size].freed.push(input.area)
  }
}

// Returns true if a stage's next step reads nothing that the stage before has yet to make. Each
// stage goes in reading order, so it's enough to look at the last cell of each window.
fn is_ready(grid: Grid, filter: Filter, step: Step, waiting_before: Deque<Step>) -> Bool {
  next_before = waiting_before.first() else return true
  first_missing = grid.cell_of(next_before.tiles[0])
  step.tiles.all(tile => {
    cells = grid.cells_under(window_of(grid, filter, tile))
    Cell { row: cells.bottom - 1, column: cells.right - 1 } < first_missing
  })
}

// Returns each stage's steps, working backward from the outputs.
fn steps_by_stage(
  grid: Grid,
  stack: [Filter],
  outputs: [Rect],
  batch_size: Size,
) -> List<Deque<Step>> {
  claim if succeeds { result.size == stack.size + 1 }
  claim if succeeds {
    every k in 0..result.size { are_of_stage(result[k].items(), k) }
  }

  claim every x: Int, y: Int {
    if succeeds {
      any_makes(result[stack.size].items(), stack.size, x, y) == is_in_any(outputs, x, y)
    }
  }

  var waiting = List.filled(stack.size + 1, Deque<Step>()), tiles = copy outputs
  for stage in reverse 1..waiting.size {
    invariant if stage == waiting.size {
      tiles == outputs
    } else {
      every x: Int, y: Int {
        any_makes(waiting[stack.size].items(), stack.size, x, y) == is_in_any(outputs, x, y)
      }
    }

    inputs = inputs_of(grid, stack[stage - 1], tiles)
    var steps = batches(stage, tiles, batch_size)
    free_at_last_use(edit steps, inputs, batch_size)
    waiting[stage] = steps
    tiles.clear()
    for input in inputs {
      cancel.check()
      tiles.push(input.area)
    }
  }

  waiting[0] = batches(0, tiles, batch_size)
  waiting
}

// Returns the steps that make `outputs`, which lie in different cells and are in reading order.
pub fn steps_for(grid: Grid, stack: [Filter], outputs: [Rect], batch_size: Size) -> List<Step> {
  require batch_size > 0
  claim every x: Int, y: Int {
    if succeeds {
      any_makes(result, stack.size, x, y) == is_in_any(outputs, x, y)
    }
  }

  // The latest stage that can go on always does, so tiles are made late and freed early.
  var waiting = steps_by_stage(grid, stack, outputs, batch_size)
  var steps = List<Step>(), stage = stack.size
  while not waiting[stack.size].is_empty() {
    invariant every k in 0..waiting.size { are_of_stage(waiting[k].items(), k) }
    invariant every x: Int, y: Int {
      (any_makes(steps, stack.size, x, y)
          or any_makes(waiting[stack.size].items(), stack.size, x, y))
        == is_in_any(outputs, x, y)
    }

    cancel.check()
    if waiting[stage].first() is some(next)
        and (stage == 0 or is_ready(grid, stack[stage - 1], next, waiting[stage - 1])) {
      steps.push(waiting[stage].pop_front() else panic("the step was just seen"))
      stage = min(stage + 1, stack.size)
    } else {
      stage -= 1
    }
  }

  steps
}
