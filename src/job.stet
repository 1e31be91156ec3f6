// What the caller asked for.
import ./filters { Filter }
import ./geometry { Grid, Length, Rect, is_in }
import ./picture { ChannelCount }
import ./selection { Selection }

pub type Stack = List<Filter> where it.size > 0, "needs at least one filter"
pub type Workers = Int where 1 <= it <= 256
pub type Feather = Int where 0 <= it <= 1000

// `depth` is how many channels the canvas has, `view` is the part of it that's on screen, and
// `memory_limit` is in bytes. The survey chooses the grid's tile size and `workers`.
pub data Job {
  grid: Grid,
  depth: ChannelCount = 1,
  stack: Stack,
  locks_alpha: Bool = false,
  selection: Selection,
  feather: Feather = 0,
  view: Rect?,
  memory_limit: Int,
  workers: Workers,
}

// True of the pixels that the job has to filter.
pub spec fn Job.selects(self, x: Int, y: Int) -> Bool {
  is_in(@grid.bounds(), x, y) and @selection.selects(x, y)
}

// True if some of this pixel's tile is on screen.
pub spec fn Job.is_visible(self, x: Int, y: Int) -> Bool {
  opaque

  @view is some(view) and @grid.tile_touches(view, x, y)
}

// Returns a rectangle that covers every pixel that the job may change.
pub fn Job.selected_area(self) -> Rect {
  claim every x: Int, y: Int {
    if @selects(x, y) { is_in(result, x, y) }
  }

  @selection.bounds_in(@grid.bounds()) else panic("a request with nothing selected is refused")
}
