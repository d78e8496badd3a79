// Updates each system in turn, if it's still safe to, and tells the desk how that went.
import ./outcomes { Outcome }
import ./policy { Service }
import ./printing { PrintTimer, say }
import ./reconcile { Run }
import ./updates { Batch }

// How one system's update went. Its command was only started in the last two cases.
type Attempt = not_needed | withheld(reason: Text) | failed(reason: Text) | sent(count: Int)

fn Attempt.message(self, service: Service) -> Text? {
  match self {
    :not_needed => none
    :withheld(reason) => "{reason}; no corrections were sent to {service}"
    :failed(reason) => "{reason}; {service} may have applied some, all or none of its corrections"
    :sent(count) => "sent {count.with_noun("correction", "corrections")} to {service}"
  }
}

fn try_to_update(run: Run, service: Service, batch: Batch, timer: PrintTimer) -> Attempt {
  // This wait lets in a signal that came during a print. `is_canceled` wouldn't know of it yet.
  if Timer.sleep(1ms) is not :woke { return :withheld("interrupted") }

  count = batch.count_approved(service) catch e { return :withheld("{e}") }
  if count == 0 { return :not_needed }

  // Counting can take a while, so the folder is checked after it.
  timer.check_none_late() catch e { return :withheld("{e}") }
  run.folder.check_in_place() catch e { return :withheld("{e}") }

  batch.send(service, run.update_job(service)) catch e { return :failed("{e}") }
  :sent(count)
}

// Returns how the run ends, unless every update succeeded. One system's trouble doesn't hold up the
// other's readers.
pub fn send_all(run: Run, batch: Batch, edit timer: PrintTimer) -> Outcome? {
  var attempts = List<Attempt>()
  for service in Service.all {
    attempt = try_to_update(run, service, batch, timer)
    if attempt.message(service) is some(message) { timer.time(:message, () => say(message)) }
    attempts.push(attempt)
  }

  if attempts.all(attempt => attempt is :not_needed | :sent(_)) { return none }
  has_started = attempts.any(attempt => attempt is :failed(_) | :sent(_))
  if has_started { :update_failed } else { :nothing_sent }
}
