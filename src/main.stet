// who-gets-the-paper FOLDER [OPTIONS]
import cli
import io
import system
import time
import zone
import ./desk
import ./reconcile { Run }

const program = "who-gets-the-paper"

// Compares the billing, access and delivery exports, and corrects access and delivery.
data Options {
  folder: cli.File,   // the folder that has desk.json
  date: time.Date?,   // judge as of this day, instead of today
  timeout: Timeout?,  // stop any command that takes longer than this, such as 30m
}

Options is cli.Cli {
  folder as "FOLDER", date as "--date DATE", timeout as "--timeout DURATION"
}

type Timeout = Duration where it > 0s, "must be more than 0s"

table Outcome  | exit_code: u8 {
  settled      | 0
  needs_person | 1
  not_started  | 2
  nothing_sent | 3
}

fn say(message: Str) { io.print_error("{program}: {message}") }

fn prepare(options: Options) -> Run {
  folder = options.folder.path()
  today = options.date else zone.local(system.time_zone()).to_local(Clock.now()).date
  Run {
    desk: desk.load(folder),
    folder,
    today: today.day_number(),
    timeout: options.timeout else forever,
  }
}

fn give_up(reason: Str) -> Outcome {
  say("{reason}; no corrections were sent")
  :nothing_sent
}

fn reconcile_folder(options: Options) -> Outcome {
  run = prepare(options) catch e {
    say("{e}")
    return :not_started
  }

  found = run.compare() catch e { return give_up("{e}") }
  cases = run.print_report(found) catch e { return give_up("{e}") }
  if cases > 0 { :needs_person } else { :settled }
}

fn main() -> u8 {
  options = cli.read<Options>(program) catch e { return cli.report(e) }
  reconcile_folder(options).exit_code
}
