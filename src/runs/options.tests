// The options that say whether to send.
import time
import server/scenarios
import ../main { at_the_desk, dry_run_arguments, refused, run, set_export, starts, stops }
import ../model { finished }

with scenarios

fn expect_refusal(command_line: Str, message: Str) {
  at_the_desk(() => { expect run(command_line) == refused(message) })
}

test "a dry run lists the corrections and sends none" {
  at_the_desk(() => {
    expect run(dry_run_arguments) == finished(report: ["Corrections:"] + starts + stops)
  })
}

test "a date, even today's, is refused without --dry-run or --send" {
  date = each("2027-01-17", "{time.date(Clock.now())}")
  expect_refusal("desk --date {date}", "--date needs either --dry-run or --send")
}

test "--dry-run with --send is refused, with or without a date" {
  expect_refusal(
    each("desk --dry-run --send", "desk --send --date 2027-01-07 --dry-run"),
    "give either --dry-run or --send, but not both",
  )
}

test "the daily run sends, with or without --send" {
  at_the_desk(() => {
    set_export("billing", "1,digital,1970-01-01,9999-12-31,,,active\nEND,1\n")
    for name in ["access", "delivery"] { set_export(name, "END,0\n") }
    expect run(each("desk", "desk --send"))
      == finished(
        report: [
          "Corrections:",
          "  1 access: start (billing has digital 1970-01-01 to 9999-12-31; access has nothing)",
        ],
        to_access: ["start,1,digital,1970-01-01,9999-12-31"],
      )
  })
}
