// Runs that follow one another, with their corrections applied in between.
import server/scenarios { run_command }
import ../main {
  Settings, arguments, at_the_desk, sent_to, set_export, set_rows, set_settings, set_up,
}
import ../model { Book, Newspaper }
import ./newspapers { large_newspaper, renewing_newspaper }

with scenarios

// Runs on each of the first 25 days of January, and applies what's sent to these access rows.
fn expect_access_through_the_21st(edit rows: List<Text>, failed_day: Int) {
  for day in 1..=25 {
    // This is checked at midnight, before the day's run.
    date = "2027-01-{day.zero_pad(2)}"
    expect rows.any(row => row.last_bytes(date.size) >= date) == (day <= 21)

    set_rows("access", rows)
    set_export("delivery", if day == failed_day { "" } else { "END,0\n" })
    after_exports = Exec.calls.size + 3
    result = run_command("desk --date {date} --send")
    expect result.exit_code == if day == failed_day { 3 } else { 0 }
    for update in after_exports..Exec.calls.size { model.apply(edit rows, Exec.stdin_of(update)) }
  }

  expect Exec.calls.count(words => words.has("update-access")) == 1
}

fn expect_one_run_to_be_enough(paper: Newspaper) {
  at_the_desk(() => {
    set_up(paper, each(0, paper.removals()))
    expect run_command(arguments).exit_code <= 1
    for service in [Book.access, :delivery] {
      var rows = paper.rows(service)
      model.apply(edit rows, sent_to("update-{service}") else "")
      set_export(service.name, model.with_count(rows))
    }

    started = Exec.calls.size
    again = run_command(arguments)
    expect again.exit_code <= 1 and not again.stdout.contains("Corrections:")
    expect Exec.calls.size == started + 3
  })
}

test "with daily runs, even if any one fails, a service lasts through its grace on one change" {
  failed_day = each(1..=25)
  at_the_desk(() => {
    var rows: List<Text> = ["1,digital,2026-12-08,2027-01-07"]
    set_rows("billing", ["{rows[0]},,,active"])
    expect_access_through_the_21st(edit rows, failed_day)
  })
}

test "with daily runs, even if any one fails, a service lasts across renewals and a gap" {
  failed_day = each(1..=25)
  at_the_desk(() => {
    set_settings(Settings { renewals: true })
    var rows: List<Text> = ["1,digital,2026-12-04,2027-01-03"]
    set_rows("billing", [
      "1,digital,2027-01-15,2027-01-21,,,canceled",
      "{rows[0]},,,canceled",
      "1,digital,2027-01-04,2027-01-07,,,active",
    ])
    expect_access_through_the_21st(edit rows, failed_day)
  })
}

test "once both systems have applied what they were sent, a second run sends nothing" (
  paper: Newspaper,
) {
  expect_one_run_to_be_enough(paper)
}

test "one run is enough for a large newspaper too, with or without renewals" {
  expect_one_run_to_be_enough(each(large_newspaper(), renewing_newspaper(1)))
}
