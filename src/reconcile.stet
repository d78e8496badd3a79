// One run: its commands, the comparison of its exports, and the report of what was found.
import io
import tasks
import ./commands { Job, Producer }
import ./desk { Desk }
import ./findings { Finding }
import ./desk_folder { DeskFolder }
import ./policy { Policy, Service }
import ./report
import ./rows { Day, System }
import ./spool { Spool }
import ./updates { Batch }
import ./walk

pub data Run { desk: Desk, folder: DeskFolder, today: Day, timeout: Duration }

fn Run.job(self, name: Str, shell_line: Str) -> Job {
  Job { name, shell_line, folder: @folder.opened, timeout: @timeout }
}

pub fn Run.update_job(self, service: Service) -> Job {
  @job("{service} update", @desk.updates.command(service))
}

// Runs the three exports together. The first thing to go wrong stops them all, and the findings
// are dropped.
pub fn Run.compare(self) -> Batch {
  claim if succeeds { walk.each_subscriber returned _ }
  claim if succeeds { Producer.run never failed and Producer.run.calls.size == 3 }

  // A print blocks the whole program, so no signal or timeout could stop the exports meanwhile.
  claim never uses Log
  claim never uses Stdout

  // It goes by the desk's own settings.
  claim if succeeds { result.removal_limit == @desk.removal_limit }
  claim before walk.each_subscriber(renewals, _, _) { renewals == @desk.renewals }
  claim before findings.of(_, used) {
    used.today == @today
      and used.grace_days == @desk.grace_days
      and identical(used.plans, @desk.plans)
      and used.passes == @desk.passes
  }

  rules = Policy {
    today: @today,
    grace_days: @desk.grace_days,
    plans: @desk.plans,
    passes: @desk.passes,
  }

  var found = Spool.create(@folder.opened)
  producers = System.all.map(system => {
    Producer.new(@job("{system} export", @desk.exports.command(system)))
  })

  _ = tasks.all(
    () => walk.each_subscriber(
      @desk.renewals,
      system => producers[Int(system)].next_chunk(),
      subscriber => for finding in take findings.of(subscriber, rules) { found.add(finding) },
    ),
    () => tasks.map(producers, producer => producer.run()),
  )

  Batch { found, removal_limit: @desk.removal_limit }
}

// Prints the findings that `belongs` picks, and returns how many there were.
fn print_section(found: Spool, title: Str, belongs: fn(Finding) -> Bool) -> Int {
  var count = 0
  io.with_stdout(add => found.each(finding => {
    if not belongs(finding) { return }
    if count == 0 { add("{title}:\n") }
    add("  {report.describe(finding)}\n")
    count += 1
  }))

  count
}

// Returns how many cases need a person.
pub fn print_report(batch: Batch) -> Int {
  _ = print_section(batch.found, "Corrections", finding => batch.approve(finding) is not none)
  cases = print_section(batch.found, "For a person", finding => finding is not :correction(_))
  if not batch.exceeds_limit() { return cases }

  title = "Removals held for a person ({batch.found.removals} found, limit {batch.removal_limit})"
  held = print_section(batch.found, title, finding => {
    finding is :correction(_) and batch.approve(finding) is none
  })

  cases + held
}
