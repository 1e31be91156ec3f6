// Long work calls `check` often, so that a cancel unwinds it like any other failure.
import tasks

pub data Canceled {}

pub Canceled is Shown {
  fn text(self) -> LogLine { "canceled" }
}

pub fn check() {
  if not tasks.yield_now() { fail Canceled {} }
}
