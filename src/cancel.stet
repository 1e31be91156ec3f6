// Long work calls `check` often, so that a cancel unwinds it like any other failure.
import tasks

pub data Canceled {}

pub Canceled is Shown {
  fn text(self) -> LogLine { "canceled" }
}

pub fn check() {
  if not tasks.yield_now() { fail Canceled {} }
}

// For a loop over a tile's rows. Checking at each one would slow down small tiles.
pub fn check_at_row(y: Int) {
  if y % 16 == 0 { check() }
}
