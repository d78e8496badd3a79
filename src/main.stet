// Takes a run through its steps, and claims the order that they come in.
import cli
import exec
import io
import sockets
import system
import tasks
import zone
import ./command_line { Options, program }
import ./commands { Job }
import ./desk
import ./desk_folder { DeskFolder }
import ./outcomes { Outcome }
import ./policy { Service }
import ./printing { PrintTimer, say }
import ./reconcile { Run }
import ./sending
import ./updates { Batch }

// No update is run until the exports have been compared to their ends, and the report is written.
claim before Job.feed(_, _) { Run.compare returned _ and reconcile.print_report returned _ }

// A print can block for any length of time, and a signal that comes then only arrives at the next
// wait. So whatever has been printed, a wait has ended undisturbed since, before an update is run.
claim before Job.feed(_, _) {
  (after reconcile.print_report returned _ { last Timer.sleep returned :woke })
    and after io.print_error returned _ { last Timer.sleep returned :woke }
}

// The exports grow old while a print waits. So each one is timed, and no update follows a late one.
claim before Job.feed(job, _) {
  printing.outlasts.calls.size == reconcile.print_report.calls.size + io.print_error.calls.size
    and every printing.outlasts(limit, _) returned is_late { limit == job.timeout and not is_late }
}

// There's no other way to run a command, and only the comparison runs an export.
claim never uses programs except [Run.compare, Job.feed]

// A name can come to mean another desk at any moment, so a command only starts in an open folder.
claim before exec.run_streaming(_, start, _, _, _, _) {
  start.open_folder is not none and start.folder is none
}

// An update's own commands may reach the desk by name, so that's checked anew before each one.
claim before Job.feed(_, _) {
  last DeskFolder.check_in_place returned _
    and DeskFolder.check_in_place.calls.size > Job.feed.calls.size
}

// The exports are only run for settings that were found in the open folder.
claim before commands.Producer.run(_) { desk.Desk.check_is_in returned _ }

fn prepare(options: Options) -> Run {
  path = options.folder.path()
  today = options.date else zone.local(system.time_zone()).to_local(Clock.now()).date
  folder = DeskFolder.open(path)
  Run { desk: desk.load(path), folder, today: today.day_number(), timeout: options.timeout }
}

fn give_up(reason: Str) -> Outcome {
  say("{if tasks.is_canceled() { "interrupted" } else { reason }}; no corrections were sent")
  :nothing_sent
}

// Whether the service was sent its corrections, or was found to have none.
spec fn got_its_corrections(service: Service) -> Bool {
  Batch.send(service: service) returned _ or Batch.count_approved(service: service) returned 0
}

fn reconcile_folder(options: Options) -> Outcome {
  claim if options.dry_run { Job.feed never called }
  claim if options.date is not none and not options.send { Job.feed never called }

  // A run that may send takes the lock before it reads anything that another could make stale.
  claim before Run.compare(_) { options.dry_run or io.Folder.lock(shared: false) returned _ }

  // The exit code tells the truth about what was sent.
  claim if result is :not_started | :nothing_sent { Job.feed never called }
  claim if result is :settled | :needs_person and not options.dry_run {
    Job.feed never failed and got_its_corrections(:access) and got_its_corrections(:delivery)
  }

  if options.refusal() is some(reason) {
    say(reason)
    return :not_started
  }

  run = prepare(options) catch e {
    say("{e}")
    return :not_started
  }

  // Two runs at once would both see the same drift, and both correct it.
  _lock = (if options.dry_run { none } else { run.folder.opened.lock(0s) }) catch e {
    say(if e.reason is :busy { "another run is using {options.folder}" } else { "{e}" })
    return :not_started
  }

  run.desk.check_is_in(run.folder) catch e { return give_up("{e}") }
  batch = run.compare() catch e { return give_up("{e}") }

  // The report comes first, so that no correction is made without a record of it.
  var timer = PrintTimer.new(run.timeout), cases = 0
  timer.time(:report, () => cases = reconcile.print_report(batch)) catch e { return give_up("{e}") }

  if not options.dry_run {
    timer.check_none_late() catch e { return give_up("{e}") }
    if sending.send_all(run, batch, edit timer) is some(failure) { return failure }
  }

  if cases > 0 { :needs_person } else { :settled }
}

fn main() -> u8 {
  options = cli.read<Options>(program) catch e { return cli.report(e) }

  // A signal cancels the work, which then stops its commands and says how far it got.
  (outcome, received) =
    sockets.until_signal([:int, :term, :hup], 15s, () => reconcile_folder(options))
  if received is some(signal) { Signals.exit_with_signal(signal) }
  outcome.exit_code
}
