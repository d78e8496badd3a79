// The options that say whether to send.
import time
import server/scenarios { CommandResult, run_command }
import ../main { at_the_desk, dry_run_arguments, sent_to, set_export, starts, stops }

with scenarios

fn expect_refusal(command_line: Str, message: Str) {
  at_the_desk(() => {
    stderr = "who-gets-the-paper: {message}\n"
    expect run_command(command_line) == CommandResult { exit_code: 2, stderr }
    expect Exec.calls.is_empty()
  })
}

test "a dry run lists the corrections and sends none" {
  at_the_desk(() => {
    expect run_command(dry_run_arguments)
      == CommandResult { stdout: "Corrections:\n{starts}{stops}" }
    expect Exec.calls.size == 3
  })
}

test "a date, even today's, is refused without --dry-run or --send" {
  date = each("2027-01-17", "{time.date(Clock.now())}")
  expect_refusal("desk --date {date}", "--date needs either --dry-run or --send")
}

test "--dry-run with --send is refused, with or without a date" {
  expect_refusal(
    each("desk --dry-run --send", "desk --send --date 2027-01-07 --dry-run"),
    "give either --dry-run or --send, but not both",
  )
}

test "the daily run sends, with or without --send" {
  at_the_desk(() => {
    set_export("billing", "1,digital,1970-01-01,9999-12-31,,,active\nEND,1\n")
    for name in ["access", "delivery"] { set_export(name, "END,0\n") }
    expect run_command(each("desk", "desk --send")).exit_code == 0
    expect sent_to("update-access") == "start,1,digital,1970-01-01,9999-12-31\nEND,1\n"
  })
}
