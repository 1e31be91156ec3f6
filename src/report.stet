// The lines that a job prints for the paint program that started it.
import codec
import io
import ./geometry { Rect }
import ./job { Job }
import ./patch { Patch }
import ./pgm { Layout }
import ./plan { Pass }

// Prints "preview X,Y,W,H DATA" for each tile, where DATA is a PGM file in base64. It waits for a
// slow reader, so that previews never pile up in memory.
pub fn previews(layout: Layout, tiles: [Patch]) {
  for tile in tiles {
    io.write_stdout(concat(["preview {tile.area} ", codec.base64(layout.encode(tile)), "\n"]))
  }
}

// Counts finished tiles.
pub data Progress { total: Int, finished: Int = 0 }

fn Progress.percent(self) -> Int { 100 * @finished / @total }

// Prints "progress N%" if that has gone up.
pub fn Progress.add_finished(edit self, tiles: Size) {
  before = @percent()
  @finished += tiles
  if @percent() > before { io.write_stdout("progress {@percent()}%\n") }
}

// Prints a pass, and then the tiles that each stage needs, from the last back to the canvas.
pub fn planned_pass(job: Job, pass: Pass) {
  var tiles = List.filled(job.stack.size + 1, 0), areas = List<Rect?>.filled(tiles.size, none)
  for step in pass.steps {
    tiles[step.stage] += step.tiles.size
    for tile in step.tiles { areas[step.stage] = tile.hull(areas[step.stage]) }
  }

  kind = if pass.is_visible { "visible pass" } else { "pass" }
  var lines = "{kind} using {pass.peak_bytes.ceil_div(1024)}K\n"
  for stage, area in reverse areas {
    name = if stage == 0 { "read" } else { job.stack[stage - 1].text() }
    bounds = area else panic("every stage of a pass has a tile")
    lines += "  {name}: {tiles[stage].with_noun("tile", "tiles")} in {bounds}\n"
  }

  io.write_stdout(lines)
}
