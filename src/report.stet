// The lines that a job prints for the paint program that started it.
import codec
import io
import ./geometry { Rect }
import ./job { Job }
import ./picture { Picture }
import ./netpbm { Layout }
import ./plan { Pass }

// A long preview is printed in pieces of about this size. A large block can't reuse the memory that
// tiles have freed, so a whole preview would come on top of the job's peak.
const piece_size = 32 * 1024

// Prints "preview X,Y,W,H DATA", where DATA is a file of the canvas's format, in base64. It waits
// for a slow reader, so that previews never pile up in memory.
pub fn preview(layout: Layout, tile: Picture) {
  var start = "preview {tile.area} ", unsent = layout.header_for(tile.area).into_bytes()
  for y in tile.area.top..tile.area.bottom {
    unsent.extend(layout.encode_row(tile, y))
    if unsent.size >= piece_size {
      sent_size = unsent.size - unsent.size % 3  // Anything else would be padded.
      io.write_stdout(start + codec.base64(unsent[..sent_size]))
      unsent.remove_range(0, sent_size)
      start.clear()
    }
  }

  io.write_stdout("{start}{codec.base64(unsent)}\n")
}

// Counts finished tiles.
pub data Progress { total: Int, finished: Int = 0 }

fn Progress.percent(self) -> Int { 100 * @finished / @total }

// Prints "progress N%" if that has gone up.
pub fn Progress.add_finished(edit self, tiles: Size) {
  before = @percent()
  @finished += tiles
  if @percent() > before { io.write_stdout("progress {@percent()}%\n") }
}

// Prints a pass, and then the tiles that each stage needs, from the last back to the canvas.
pub fn planned_pass(job: Job, pass: Pass) {
  var tiles = List.filled(job.stack.size + 1, 0), areas = List<Rect?>.filled(tiles.size, none)
  for step in pass.steps {
    tiles[step.stage] += step.tiles.size
    for tile in step.tiles { areas[step.stage] = tile.hull(areas[step.stage]) }
  }

  kind = if pass.is_visible { "visible pass" } else { "pass" }
  var lines = "{kind} using {pass.peak_bytes.ceil_div(1024)}K\n"
  for stage, area in reverse areas {
    name = if stage == 0 { "read" } else { job.stack[stage - 1].text() }
    bounds = area else panic("every stage of a pass has a tile")
    lines += "  {name}: {tiles[stage].with_noun("tile", "tiles")} in {bounds}\n"
  }

  io.write_stdout(lines)
}
