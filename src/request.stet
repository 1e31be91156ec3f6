// The options that describe a job, and the job that they make for a given canvas.
import cli
import io
import settings
import ./geometry { Grid, Length, Rect, is_in }
import ./job { Feather, Job, Stack, Workers }
import ./memory
import ./netpbm { Layout }
import ./plan { TooLittleMemory }
import ./selection { Mask, Selection }
import ./survey

pub data ByteCount { bytes: Int }

pub ByteCount is Shown, FromText {
  misfit = "must be a size, such as 500K, 64M or 2G"

  fn text(self) -> Text {
    for (unit, size) in [("G", 1 << 30), ("M", 1 << 20), ("K", 1 << 10)] {
      if @bytes % size == 0 { return "{@bytes / size}{unit}" }
    }

    "{@bytes}"
  }

  fn read(text: Str) -> ByteCount? {
    ByteCount { bytes: try settings.SizeBase.binary.parse_size(text) }
  }
}

pub data Options {
  select: List<Rect>,  // select this rectangle, and not the whole canvas
  mask: cli.File?,  // select the pixels that aren't black in this PGM file
  feather: Feather = 0,  // fade the effect out over this many pixels inside the selection's edge
  lock_alpha: Bool,  // let no blur change alpha, so that a shape keeps its outline
  view: Rect?,  // do the tiles under this rectangle first, and print a preview of each
  tile: Length?,  // the width and height of a tile (default: 256, or more for a radius over 256)
  memory: ByteCount = ByteCount { bytes: 256 << 20 },  // the most memory that the job may use
  workers: Workers?,  // the most tiles to make at once (default: one for each core)
}

pub Options is cli.Cli {
  select as "--select X,Y,W,H", view as "--view X,Y,W,H", memory as "--memory SIZE"
}

pub table Problem  | message: LogLine {
  nothing_selected | "no pixel of the canvas is selected"
  mask_size        | "the mask has to be the same size as the canvas"
}

pub Problem is Shown {
  fn text(self) -> LogLine { @message }
}

// Reads the mask for a job that has none yet.
fn read_mask(path: Path, job: Job) -> Mask {
  // It selects just the pixels that aren't black in the file.
  claim never uses files except [files.read]
  claim every contents: List<u8>, x: Int, y: Int {
    if succeeds and io.holds(path.display(), contents) {
      any netpbm.read_layout(_, _) returned layout {
        result.selects(x, y)
          == (is_in(job.grid.bounds(), x, y) and layout.sample_in(contents, 0, x, y) != 0)
      }
    }
  }

  grid = job.grid
  file = io.open(path)
  layout = netpbm.read_layout(file, only: :pgm)
  if layout.bounds() != grid.bounds() { fail Problem.mask_size }

  mask_bytes = memory.mask_bytes(grid)
  if mask_bytes > job.memory_limit {
    // Until it's read, it might select any tile.
    fail TooLittleMemory {
      needed_bytes: mask_bytes + memory.enough_for_any_tile(job, 1, grid.bounds()),
    }
  }

  var mask = Mask()
  for y in 0..grid.height {
    invariant mask.height() == y
    invariant every contents: List<u8>, i: Int, j: Int {
      if io.holds(path.display(), contents) {
        mask.selects(i, j)
          == (is_in(grid.bounds(), i, j) and j < y and layout.sample_in(contents, 0, i, j) != 0)
      }
    }

    strip = layout.read_area(file, Rect { ..grid.bounds(), top: y, bottom: y + 1 })
    mask.add_row(strip.channels[0].rows[0])
  }

  mask
}

// The job's tile size and workers are left for `survey.choose` to settle.
pub fn Options.job(self, take stack: Stack, layout: Layout) -> Job {
  tile_size = survey.smallest_tile_size(stack, @tile)
  grid = Grid { width: layout.width, height: layout.height, tile_size }
  selects_all = @select.is_empty() and @mask is none
  selection = Selection(if selects_all { [grid.bounds()] } else { @select })
  var job = Job {
    grid,
    depth: layout.depth,
    stack,
    locks_alpha: @lock_alpha,
    selection,
    feather: @feather,
    view: @view,
    memory_limit: @memory.bytes,
    workers: 1,
  }

  if @mask is some(file) { job.selection.mask = read_mask(file.path(), job) }
  if job.selection.bounds_in(grid.bounds()) is none { fail Problem.nothing_selected }
  job
}
