// Runs that follow one another, with their corrections applied in between.
import server/scenarios
import ../main { Settings, at_the_desk, run, set_export, set_newspaper, set_rows, set_settings }
import ../model { Book, Newspaper }
import ./newspapers { large_newspaper, renewing_newspaper }

with scenarios

// Runs on each of the first 25 days of January, and applies what's sent to these access rows.
fn expect_access_through_the_21st(edit rows: List<Text>, failed_day: Int) {
  for day in 1..=25 {
    // This is checked at midnight, before the day's run.
    date = "2027-01-{day.zero_pad(2)}"
    expect rows.any(row => row.last_bytes(date.size) >= date) == (day <= 21)

    set_rows("access", rows)
    set_export("delivery", if day == failed_day { "" } else { "END,0\n" })
    seen = run("desk --date {date} --send")
    expect seen.exit_code == if day == failed_day { 3 } else { 0 }
    expect seen.to_delivery is none
    model.apply(edit rows, seen.to_access else "")
  }

  expect Exec.calls.count(words => words.has("update-access")) == 1
}

fn expect_one_run_to_be_enough(paper: Newspaper) {
  at_the_desk(() => {
    set_newspaper(paper, each(0, paper.removals()))
    first = run()
    expect first.exit_code <= 1
    for (service, input) in [(Book.access, first.to_access), (Book.delivery, first.to_delivery)] {
      var rows = paper.rows(service)
      model.apply(edit rows, input else "")
      set_export(service.name, model.with_count(rows))
    }

    again = run()
    expect again.exit_code <= 1 and not again.report.contains("Corrections:")
    expect again.commands_started == 3
  })
}

test "with daily runs, even if any one fails, a service lasts through its grace on one change" {
  failed_day = each(1..=25)
  at_the_desk(() => {
    var rows: List<Text> = ["1,digital,2026-12-08,2027-01-07"]
    set_rows("billing", ["{rows[0]},,,active"])
    expect_access_through_the_21st(edit rows, failed_day)
  })
}

test "with daily runs, even if any one fails, a service lasts across renewals and a gap" {
  failed_day = each(1..=25)
  at_the_desk(() => {
    set_settings(Settings { renewals: true })
    var rows: List<Text> = ["1,digital,2026-12-04,2027-01-03"]
    set_rows("billing", [
      "1,digital,2027-01-15,2027-01-21,,,canceled",
      "{rows[0]},,,canceled",
      "1,digital,2027-01-04,2027-01-07,,,active",
    ])
    expect_access_through_the_21st(edit rows, failed_day)
  })
}

test "once both systems have applied what they were sent, a second run sends nothing" (
  paper: Newspaper,
) {
  expect_one_run_to_be_enough(paper)
}

test "one run is enough for a large newspaper too, with or without renewals" {
  expect_one_run_to_be_enough(each(large_newspaper(), renewing_newspaper(1)))
}
