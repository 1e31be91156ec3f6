// The lines that a running job prints for the paint program that started it.
import codec
import io
import ./patch { Patch }
import ./pgm { Layout }

// Prints "preview X,Y,W,H DATA" for each tile, where DATA is a PGM file in base64. It waits for a
// slow reader, so that previews never pile up in memory.
pub fn previews(layout: Layout, tiles: [Patch]) {
  for tile in tiles {
    io.write_stdout(concat(["preview {tile.area} ", codec.base64(layout.encode(tile)), "\n"]))
  }
}

// Counts finished tiles.
pub data Progress { total: Int, finished: Int = 0 }

fn Progress.percent(self) -> Int { 100 * @finished / @total }

// Prints "progress N%" if that has gone up.
pub fn Progress.add_finished(edit self, tiles: Size) {
  before = @percent()
  @finished += tiles
  if @percent() > before { io.write_stdout("progress {@percent()}%\n") }
}
