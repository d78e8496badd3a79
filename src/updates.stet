// Sends a system its corrections, apart from removals when those exceed the desk's limit.
import csv
import ./commands { Job }
import ./findings { Correction, Finding }
import ./policy { Service }
import ./spool { Spool }

// All that a run found, and the limit that applies to it.
pub data Batch { found: Spool, removal_limit: Size }

pub fn Batch.exceeds_limit(self) -> Bool { @found.removals > @removal_limit }

// Returns the correction that may be sent for this finding, or none if it needs a person.
pub fn Batch.approve(self, finding: Finding) -> Correction? {
  // The limit holds back stops and nothing else, and only once it's exceeded.
  claim result == match finding {
    :correction(wanted) if wanted.action != :stop or @found.removals <= @removal_limit =>
      some(wanted)
    else => none
  }

  :correction(correction) = finding else return none
  if correction.action == :stop and @exceeds_limit() { none } else { correction }
}

fn Batch.each_approved<E>(self, service: Service, visit: fn(Correction) fails E) {
  @found.each(finding => {
    if @approve(finding) is some(correction) and correction.compared.service == service {
      visit(correction)
    }
  })
}

pub fn Batch.count_approved(self, service: Service) -> Int {
  var count = 0
  @each_approved(service, _ => count += 1)
  count
}

fn format_line(correction: Correction) -> Text {
  var line = "{correction.action},"
  csv.add_exact_row(edit line, correction.row.cells(correction.compared.service.system), ',', :lf)
  line
}

// Runs the service's update, and pipes it the approved corrections.
pub fn Batch.send(self, service: Service, job: Job) {
  claim before format_line(correction) { correction.compared.service == service }

  // If removals exceed the desk's limit, none of them is sent.
  claim before format_line(correction) {
    correction.action != :stop or @found.removals <= @removal_limit
  }

  job.feed(write => {
    var count = 0
    @each_approved(service, correction => {
      // A short write to a pipe is atomic, so writing a line at a time never leaves half of one.
      write(format_line(correction))
      count += 1
    })

    // This lets the command tell a whole batch from one that was cut short.
    write("END,{count}\n")
  })
}
