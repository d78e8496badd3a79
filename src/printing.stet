// Prints messages, and times what a run prints. A print waits for its reader, and the exports grow
// old meanwhile.
import io
import ./command_line { program }

pub fn say(message: Str) { io.print_error("{program}: {message}") }

pub table Printed | description: Str {
  report          | "the report"
  message         | "a message"
}

pub data LatePrint { what: Printed }

LatePrint is Shown {
  fn text(self) -> Text { "printing {@what.description} took longer than the timeout" }
}

// Remembers a print that was late, since the exports are too old to act on from then on.
pub type PrintTimer { timeout: Duration, late: Printed? = none }

pub fn PrintTimer.new(timeout: Duration) -> PrintTimer { PrintTimer { timeout } }

pub fn PrintTimer.time<E>(edit self, what: Printed, print: fn() fails E) {
  if outlasts(@timeout, print) { @late = what }
}

pub fn PrintTimer.check_none_late(self) {
  if @late is some(what) { fail LatePrint { what } }
}

// Returns whether the print took longer than the timeout. It isn't cut short.
fn outlasts<E>(timeout: Duration, print: fn() fails E) -> Bool {
  started = Clock.monotonic()
  print()
  Clock.monotonic() - started > timeout
}
