// These tests run the real main on a simulated machine. The scripts in test/ use real processes.
import exec { Script }
import random
import time
import server/scenarios { CommandResult, run_command, start_command, wait, write_file }
import ./model { Book, DrawnRow, Effects, Newspaper, Offset, Plan, Reader }

with scenarios

const desk_json = `
  {
    "grace_days": 14,
    "removal_limit": 2,
    "plans": {
      "digital": ["access"],
      "sunday": ["access", "delivery"],
      "daily": ["access", "delivery"]
    },
    "exports": {"billing": "billing", "access": "access", "delivery": "delivery"},
    "updates": {"access": "update-access", "delivery": "update-delivery"}
  }
  `

const arguments = "desk --date 2027-01-07 --send"
const dry_run_arguments = "desk --date 2027-01-07 --dry-run"

// Reader 1 has paid and gets nothing. Reader 2 has lapsed and gets everything.
const billing =
  "1,daily,2027-01-01,2027-01-31,,,active\n2,daily,2026-01-01,2026-11-30,,,active\nEND,2\n"

const access = "2,daily,2026-01-01,2027-12-31\nEND,1\n"
const delivery = "2,daily,2026-01-01,2027-12-31,,\nEND,1\n"

const starts =
  "  1 access: start (billing has daily 2027-01-01 to 2027-01-31; access has nothing)\n"
    + "  1 delivery: start (billing has daily 2027-01-01 to 2027-01-31; delivery has nothing)\n"

const stops = ["access", "delivery"]
  .map(service => {
    "  2 {service}: stop (billing has daily 2026-01-01 to 2026-11-30; "
      + "{service} has daily 2026-01-01 to 2027-12-31)\n"
  })
  .join("")

fn set_command(line: Str, script: Script) { Exec.register("/bin/bash", script, [line]) }
fn set_export(line: Str, text: Str) { set_command(line, Script { steps: [:stdout(text)] }) }

fn at_the_desk(scene: fn()) {
  scenarios.run(main, autostart: false, files: [("desk/desk.json", desk_json)], () => {
    set_export("billing", billing)
    set_export("access", access)
    set_export("delivery", delivery)
    for line in ["update-access", "update-delivery"] {
      set_command(line, Script { steps: [:read_to_end] })
    }

    scene()
  })
}

fn expect_nothing_sent(result: CommandResult, reason: Str) {
  stderr = "who-gets-the-paper: {reason}; no corrections were sent\n"
  expect result == CommandResult { exit_code: 3, stderr }
  expect Exec.calls.size == 3
}

// Returns what was piped to this command, or none if it wasn't run.
fn sent_to(line: Str) -> Text? {
  Exec.stdin_of(try Exec.calls.find_where(words => words.has(line)))
}

test "removals up to the limit are sent along with the other corrections" {
  at_the_desk(() => {
    expect run_command(arguments) == CommandResult {
      stdout: "Corrections:\n{starts}{stops}",
      stderr: "who-gets-the-paper: sent 2 corrections to access\n"
        + "who-gets-the-paper: sent 2 corrections to delivery\n",
    }

    expect sent_to("update-access")
      == "start,1,daily,2027-01-01,2027-02-14\nstop,2,daily,2026-01-01,2027-12-31\nEND,2\n"
    expect sent_to("update-delivery")
      == "start,1,daily,2027-01-01,2027-02-14,,\nstop,2,daily,2026-01-01,2027-12-31,,\nEND,2\n"
  })
}

test "if both systems' removals together exceed the limit, only the other corrections are sent" {
  at_the_desk(() => {
    write_file("desk/desk.json", desk_json.replace(`limit": 2`, `limit": 1`))
    result = run_command(arguments)
    expect result.exit_code == 1
    expect result.stdout
      == "Corrections:\n{starts}Removals held for a person (2 found, limit 1):\n{stops}"
    expect sent_to("update-access") == "start,1,daily,2027-01-01,2027-02-14\nEND,1\n"
    expect sent_to("update-delivery") == "start,1,daily,2027-01-01,2027-02-14,,\nEND,1\n"
  })
}

fn set_rows(name: Str, rows: [Text]) { set_export(name, model.with_count(rows)) }

test "a start keeps the months of a later row, and isn't held back by a limit of 0" {
  at_the_desk(() => {
    write_file("desk/desk.json", desk_json.replace(`limit": 2`, `limit": 0`))
    set_rows("billing", ["1,digital,2027-01-01,2027-01-31,,,active"])
    set_rows("access", ["1,digital,2027-02-01,2027-12-31", "2,digital,2026-01-01,2027-12-31"])
    set_rows("delivery", [])
    result = run_command(arguments)
    expect result.exit_code == 1
    expect result.stdout.lines() == [
      "Corrections:",
      "  1 access: start (billing has digital 2027-01-01 to 2027-01-31; "
        + "access has digital 2027-02-01 to 2027-12-31)",
      "Removals held for a person (1 found, limit 0):",
      "  2 access: stop (billing has nothing; access has digital 2026-01-01 to 2027-12-31)",
    ]
    expect sent_to("update-access") == "start,1,digital,2027-01-01,2027-12-31\nEND,1\n"
  })
}

test "a start runs through the later of the last day owed and the replaced row's last day" {
  at_the_desk(() => {
    set_rows("billing", [
      "1,daily,2027-01-01,2027-01-31,,,canceled",
      "2,digital,2027-01-01,2027-01-31,,,active",
    ])
    set_rows("access", ["1,daily,2027-01-01,2027-01-31", "2,digital,2027-01-20,2027-02-05"])
    set_rows("delivery", ["1,sunday,2027-06-01,2027-08-31,,"])
    expect run_command(arguments).exit_code == 0
    expect sent_to("update-delivery") == "start,1,daily,2027-01-01,2027-08-31,,\nEND,1\n"
    expect sent_to("update-access") == "start,2,digital,2027-01-01,2027-02-14\nEND,1\n"
  })
}

test "grace is added on the last paid day and the day before, unless the reader has canceled" {
  at_the_desk(() => {
    set_rows("billing", [
      "1,digital,2026-12-08,2027-01-07,,,active",
      "2,digital,2026-12-09,2027-01-08,,,active",
      "3,digital,2026-12-10,2027-01-09,,,active",
      "4,digital,2026-12-08,2027-01-07,,,canceled",
    ])
    set_rows("access", [
      "1,digital,2026-01-08,2027-01-07",
      "2,digital,2026-12-09,2027-01-08",
      "3,digital,2026-12-10,2027-01-09",
      "4,digital,2026-12-08,2027-01-07",
    ])
    set_rows("delivery", [])
    result = run_command(arguments)
    expect result.exit_code == 0
    expect result.stdout.lines() == [
      "Corrections:",
      "  1 access: change (billing has digital 2026-12-08 to 2027-01-07; "
        + "access has digital 2026-01-08 to 2027-01-07)",
      "  2 access: change (billing has digital 2026-12-09 to 2027-01-08; "
        + "access has digital 2026-12-09 to 2027-01-08)",
    ]
    expect sent_to("update-access")
      == "change,1,digital,2026-01-08,2027-01-21\nchange,2,digital,2026-12-09,2027-01-22\nEND,2\n"
  })
}

test "a row that's about to end partway through the grace is changed, but not one at its end" {
  at_the_desk(() => {
    set_rows("billing", [
      "1,digital,2026-12-01,2026-12-31,,,active",
      "2,digital,2026-11-25,2026-12-24,,,active",
      "3,digital,2026-11-26,2026-12-25,,,active",
      "4,digital,2026-11-26,2026-12-25,,,active",
    ])
    set_rows("access", [
      "1,digital,2026-12-01,2027-01-08",
      "2,digital,2026-11-25,2027-01-07",
      "3,digital,2026-11-26,2027-01-07",
      "4,digital,2026-11-26,2027-01-08",
    ])
    set_rows("delivery", [])
    result = run_command(dry_run_arguments)
    expect result.exit_code == 0
    expect result.stdout.lines() == [
      "Corrections:",
      "  1 access: change (billing has digital 2026-12-01 to 2026-12-31; "
        + "access has digital 2026-12-01 to 2027-01-08)",
      "  3 access: change (billing has digital 2026-11-26 to 2026-12-25; "
        + "access has digital 2026-11-26 to 2027-01-07)",
    ]
  })
}

test "delivery's grace comes with billing's hold, and a hold that differs still goes to a person" {
  at_the_desk(() => {
    set_rows("billing", [
      "1,daily,2026-10-08,2027-01-07,2027-01-04,2027-01-10,active",
      "2,daily,2026-10-08,2027-01-07,,,active",
    ])
    set_rows("access", ["1,daily,2026-10-08,2027-01-21", "2,daily,2026-10-08,2027-01-07"])
    set_rows("delivery", [
      "1,daily,2026-10-08,2027-01-07,2027-01-04,2027-01-10",
      "2,daily,2026-10-08,2027-01-07,2027-01-06,2027-01-12",
    ])
    result = run_command(arguments)
    term = "daily 2026-10-08 to 2027-01-07"
    away = "{term}, on hold 2027-01-04 to 2027-01-10"
    expect result.exit_code == 1
    expect result.stdout
      == "Corrections:\n"
        + "  1 delivery: change (billing has {away}; delivery has {away})\n"
        + "  2 access: change (billing has {term}; access has {term})\n"
        + "For a person:\n"
        + "  2 delivery: the vacation holds differ (billing has {term}; "
        + "delivery has {term}, on hold 2027-01-06 to 2027-01-12)\n"
    expect sent_to("update-access") == "change,2,daily,2026-10-08,2027-01-21\nEND,1\n"
    expect sent_to("update-delivery")
      == "change,1,daily,2026-10-08,2027-01-21,2027-01-04,2027-01-10\nEND,1\n"
  })
}

// Runs on each of the first 25 days of January, and applies what's sent to these access rows.
fn expect_access_through_the_21st(edit rows: List<Text>, failed_day: Int) {
  for day in 1..=25 {
    // This is checked at midnight, before the day's run.
    date = "2027-01-{day.zero_pad(2)}"
    expect rows.any(row => row.last_bytes(date.size) >= date) == (day <= 21)

    set_rows("access", rows)
    set_export("delivery", if day == failed_day { "" } else { "END,0\n" })
    after_exports = Exec.calls.size + 3
    result = run_command("desk --date {date} --send")
    expect result.exit_code == if day == failed_day { 3 } else { 0 }
    for update in after_exports..Exec.calls.size { model.apply(edit rows, Exec.stdin_of(update)) }
  }

  expect Exec.calls.count(words => words.has("update-access")) == 1
}

test "with daily runs, even if any one fails, a service lasts through its grace on one change" {
  failed_day = each(1..=25)
  at_the_desk(() => {
    var rows: List<Text> = ["1,digital,2026-12-08,2027-01-07"]
    set_rows("billing", ["{rows[0]},,,active"])
    expect_access_through_the_21st(edit rows, failed_day)
  })
}

fn set_renewals(renewals: Bool, limit: Int = 2) {
  settings = "limit\": {limit}, \"renewals\": {renewals}"
  write_file("desk/desk.json", desk_json.replace(`limit": 2`, settings))
}

const december = "digital 2026-12-01 to 2026-12-31"
const january = "digital 2027-01-01 to 2027-01-31"
const february = "digital 2027-02-01 to 2027-02-28"

test "an early renewal is followed if the desk allows renewals, and is a conflict otherwise" {
  renewals: Bool? = each(true, false, none)
  at_the_desk(() => {
    if renewals is some(setting) { set_renewals(setting) }
    set_rows("billing", [
      "1,digital,2027-01-01,2027-01-31,,,active", "1,digital,2027-02-01,2027-02-28,,,active",
    ])
    set_rows("access", ["1,digital,2027-01-01,2027-01-31"])
    set_rows("delivery", [])
    result = run_command(arguments)
    if renewals == true {
      expect result.exit_code == 0
      expect result.stdout.lines() == [
        "Corrections:",
        "  1 access: change (billing has {january}, then {february}; access has {january})",
      ]
      expect sent_to("update-access") == "change,1,digital,2027-01-01,2027-03-14\nEND,1\n"
    } else {
      stdout = "For a person:\n  1 billing: conflicting duplicates ({january}; {february})\n"
      expect result == CommandResult { exit_code: 1, stdout }
    }
  })
}

test "terms may come in any order, and identical rows count as one" {
  at_the_desk(() => {
    set_renewals(true)
    set_rows("billing", [
      "2,digital,2027-02-01,2027-02-28,,,canceled",
      "2,digital,2026-12-01,2026-12-31,,,active",
      "2,digital,2027-01-01,2027-01-31,,,active",
      "2,digital,2026-12-01,2026-12-31,,,active",
      "3,digital,2027-01-01,2027-01-31,,,active",
      "3,digital,2027-02-01,2027-02-28,,,active",
    ])
    set_rows("access", ["3,digital,2027-01-01,2027-02-28"])
    set_rows("delivery", [])
    result = run_command(arguments)
    expect result.exit_code == 0
    expect result.stdout.lines() == [
      "Corrections:",
      "  2 access: start (billing has {january}, then {february}, canceled; access has nothing)",
    ]
    expect sent_to("update-access") == "start,2,digital,2027-01-01,2027-02-28\nEND,1\n"
  })
}

test "with renewals, billing rows conflict if they share a day, and access rows if they differ" {
  at_the_desk(() => {
    set_renewals(true)
    set_rows("billing", [
      "1,digital,2027-01-01,2027-01-31,,,active",
      "1,digital,2026-12-01,2026-12-31,,,active",
      "1,digital,2026-10-01,2026-10-31,,,active",
      "1,digital,2026-10-31,2026-12-01,,,active",
      "2,digital,2027-01-01,2027-01-31,,,active",
      "2,digital,2027-01-01,2027-01-31,,,canceled",
      "3,digital,2027-01-01,2027-01-31,,,active",
      "3,digital,2027-02-01,2027-02-28,,,active",
    ])
    set_rows("access", ["3,digital,2027-01-01,2027-01-31", "3,digital,2027-02-01,2027-02-28"])
    set_rows("delivery", [])
    result = run_command(arguments)
    expect result.exit_code == 1 and Exec.calls.size == 3
    expect result.stdout.lines() == [
      "For a person:",
      "  1 billing: conflicting duplicates ({december}; digital 2026-10-31 to 2026-12-01)",
      "  2 billing: conflicting duplicates ({january}; {january}, canceled)",
      "  3 access: conflicting duplicates ({january}; {february})",
    ]
  })
}

test "a start runs across a gap between terms only if grace fills it" {
  at_the_desk(() => {
    set_renewals(true)
    set_rows("billing", [
      "1,digital,2026-12-01,2026-12-31,,,active",
      "1,digital,2027-01-15,2027-02-14,,,active",
      "2,digital,2026-12-01,2026-12-31,,,active",
      "2,digital,2027-01-16,2027-02-15,,,active",
      "3,digital,2026-12-11,2027-01-10,,,canceled",
      "3,digital,2027-01-12,2027-02-11,,,active",
    ])
    set_rows("access", [])
    set_rows("delivery", [])
    result = run_command(arguments)
    expect result.exit_code == 0
    expect result.stdout.lines() == [
      "Corrections:",
      "  1 access: start (billing has {december}, then digital 2027-01-15 to 2027-02-14; "
        + "access has nothing)",
      "  2 access: start (billing has {december}, then digital 2027-01-16 to 2027-02-15; "
        + "access has nothing)",
      "  3 access: start (billing has digital 2026-12-11 to 2027-01-10, canceled, "
        + "then digital 2027-01-12 to 2027-02-11; access has nothing)",
    ]
    expect sent_to("update-access") == model.with_count([
      "start,1,digital,2026-12-01,2027-02-28",
      "start,2,digital,2026-12-01,2027-01-14",
      "start,3,digital,2026-12-11,2027-01-10",
    ])
  })
}

test "each service follows its own stretch through a change of plan" {
  at_the_desk(() => {
    set_renewals(true)
    set_rows("billing", [
      "1,daily,2027-01-01,2027-01-31,,,active",
      "1,digital,2027-02-05,2027-03-04,,,active",
      "2,daily,2026-12-07,2027-01-06,,,active",
      "2,digital,2027-01-07,2027-02-06,,,active",
      "3,daily,2026-12-08,2027-01-07,,,active",
      "3,sunday,2027-01-08,2027-02-07,,,active",
      "4,daily,2026-12-07,2027-01-06,,,active",
      "4,sunday,2027-01-07,2027-02-06,,,active",
    ])
    set_rows("access", [
      "1,daily,2027-01-01,2027-03-04",
      "2,digital,2026-12-07,2027-02-06",
      "3,daily,2026-12-08,2027-02-07",
      "4,sunday,2026-12-07,2027-02-06",
    ])
    set_rows("delivery", [
      "2,daily,2026-12-07,2027-01-20,,",
      "3,daily,2026-12-08,2027-01-07,,",
      "4,daily,2026-12-07,2027-02-20,,",
    ])
    result = run_command(arguments)
    expect result.exit_code == 0
    expect result.stdout.lines() == [
      "Corrections:",
      "  1 delivery: start (billing has daily 2027-01-01 to 2027-01-31, "
        + "then digital 2027-02-05 to 2027-03-04; delivery has nothing)",
      "  2 delivery: stop (billing has digital 2027-01-07 to 2027-02-06; "
        + "delivery has daily 2026-12-07 to 2027-01-20)",
      "  3 delivery: change (billing has daily 2026-12-08 to 2027-01-07, "
        + "then sunday 2027-01-08 to 2027-02-07; delivery has daily 2026-12-08 to 2027-01-07)",
      "  4 delivery: change (billing has sunday 2027-01-07 to 2027-02-06; "
        + "delivery has daily 2026-12-07 to 2027-02-20)",
    ]
    expect sent_to("update-delivery") == model.with_count([
      "start,1,daily,2027-01-01,2027-02-04,,",
      "stop,2,daily,2026-12-07,2027-01-20,,",
      "change,3,daily,2026-12-08,2027-02-21,,",
      "change,4,sunday,2026-12-07,2027-02-20,,",
    ])
  })
}

test "delivery gets the holds of all terms as one, or else goes to a person" {
  at_the_desk(() => {
    set_renewals(true)
    set_rows("billing", [
      "1,daily,2027-01-01,2027-01-31,2027-01-25,2027-01-31,active",
      "1,daily,2027-02-01,2027-02-28,2027-02-01,2027-02-05,active",
      "2,daily,2026-12-01,2026-12-31,2026-12-28,2027-01-10,active",
      "2,daily,2027-01-01,2027-01-31,,,active",
      "3,daily,2027-01-01,2027-01-31,2027-01-25,2027-01-31,active",
      "3,daily,2027-02-01,2027-02-28,2027-02-02,2027-02-05,active",
      "4,daily,2026-12-01,2026-12-31,2026-12-28,2027-01-06,active",
      "4,daily,2027-01-01,2027-01-31,2027-01-20,2027-01-22,active",
    ])
    set_rows("access", [
      "1,daily,2027-01-01,2027-02-28",
      "2,daily,2026-12-01,2027-01-31",
      "3,daily,2027-01-01,2027-01-31",
      "4,daily,2026-12-01,2027-01-31",
    ])
    set_rows("delivery", [
      "1,daily,2027-01-01,2027-01-31,,",
      "2,daily,2026-12-01,2027-01-31,,",
      "3,daily,2027-01-01,2027-01-31,,",
    ])
    result = run_command(arguments)
    expect result.exit_code == 1
    expect result.stdout.lines() == [
      "Corrections:",
      "  1 delivery: change "
        + "(billing has daily 2027-01-01 to 2027-01-31, on hold 2027-01-25 to 2027-01-31, "
        + "then daily 2027-02-01 to 2027-02-28, on hold 2027-02-01 to 2027-02-05; "
        + "delivery has daily 2027-01-01 to 2027-01-31)",
      "  2 delivery: change "
        + "(billing has daily 2026-12-01 to 2026-12-31, on hold 2026-12-28 to 2027-01-10, "
        + "then daily 2027-01-01 to 2027-01-31; delivery has daily 2026-12-01 to 2027-01-31)",
      "  3 access: change "
        + "(billing has daily 2027-01-01 to 2027-01-31, on hold 2027-01-25 to 2027-01-31, "
        + "then daily 2027-02-01 to 2027-02-28, on hold 2027-02-02 to 2027-02-05; "
        + "access has daily 2027-01-01 to 2027-01-31)",
      "  4 delivery: start "
        + "(billing has daily 2027-01-01 to 2027-01-31, on hold 2027-01-20 to 2027-01-22; "
        + "delivery has nothing)",
      "For a person:",
      "  3 delivery: the vacation holds differ "
        + "(billing has daily 2027-01-01 to 2027-01-31, on hold 2027-01-25 to 2027-01-31, "
        + "then daily 2027-02-01 to 2027-02-28, on hold 2027-02-02 to 2027-02-05; "
        + "delivery has daily 2027-01-01 to 2027-01-31)",
    ]
    expect sent_to("update-delivery") == model.with_count([
      "change,1,daily,2027-01-01,2027-03-14,2027-01-25,2027-02-05",
      "change,2,daily,2026-12-01,2027-02-14,2026-12-28,2027-01-10",
      "start,4,daily,2027-01-01,2027-02-14,2027-01-20,2027-01-22",
    ])
  })
}

test "a term to come sends an early service, or its own unlisted plan, to a person" {
  at_the_desk(() => {
    set_renewals(true)
    set_rows("billing", [
      "1,digital,2027-01-01,2027-01-31,,,active",
      "1,daily,2027-02-01,2027-02-28,,,active",
      "2,digital,2026-11-01,2026-11-30,,,active",
      "2,digital,2027-02-01,2027-02-28,,,active",
      "3,gift,2027-03-01,2027-03-31,,,active",
      "3,student,2027-02-01,2027-02-28,,,active",
      "3,digital,2027-01-01,2027-01-31,,,active",
      "4,trial,2026-12-01,2026-12-31,,,active",
      "4,digital,2027-01-01,2027-01-31,,,active",
    ])
    set_rows("access", [
      "1,digital,2027-01-01,2027-02-28",
      "2,digital,2026-11-01,2027-02-28",
    ])
    set_rows("delivery", ["1,daily,2027-01-05,2027-02-28,,"])
    result = run_command(dry_run_arguments)
    expect result.exit_code == 1
    expect result.stdout.lines() == [
      "Corrections:",
      "  4 access: start (billing has {january}; access has nothing)",
      "For a person:",
      "  1 delivery: it's running before the paid term begins (billing has {january}, "
        + "then daily 2027-02-01 to 2027-02-28; delivery has daily 2027-01-05 to 2027-02-28)",
      "  2 access: it's running before the paid term begins (billing has {february}; "
        + "access has digital 2026-11-01 to 2027-02-28)",
      "  3 access: the desk has no plan called student (billing has {january}, "
        + "then student 2027-02-01 to 2027-02-28, then gift 2027-03-01 to 2027-03-31; "
        + "access has nothing)",
      "  3 delivery: the desk has no plan called student (billing has {january}, "
        + "then student 2027-02-01 to 2027-02-28, then gift 2027-03-01 to 2027-03-31; "
        + "delivery has nothing)",
    ]
  })
}

test "a reader whose last term has run out is stopped, and counts toward the limit" {
  at_the_desk(() => {
    set_renewals(true, limit: 1)
    set_rows("billing", [
      "1,digital,2026-11-01,2026-11-30,,,active",
      "1,digital,2026-10-01,2026-10-31,,,active",
      "2,digital,2026-12-01,2026-12-31,,,active",
      "2,digital,2027-01-01,2027-01-05,,,canceled",
      "3,digital,2026-11-01,2026-11-30,,,canceled",
      "3,digital,2026-12-01,2026-12-31,,,active",
    ])
    set_rows("access", [
      "1,digital,2026-10-01,2027-12-31",
      "2,digital,2026-12-01,2027-01-14",
    ])
    set_rows("delivery", [])
    result = run_command(arguments)
    expect result.exit_code == 1
    expect result.stdout.lines() == [
      "Corrections:",
      "  3 access: start (billing has {december}; access has nothing)",
      "Removals held for a person (2 found, limit 1):",
      "  1 access: stop (billing has digital 2026-11-01 to 2026-11-30; "
        + "access has digital 2026-10-01 to 2027-12-31)",
      "  2 access: stop (billing has digital 2027-01-01 to 2027-01-05, canceled; "
        + "access has digital 2026-12-01 to 2027-01-14)",
    ]
    expect sent_to("update-access") == model.with_count(["start,3,digital,2026-12-01,2027-01-14"])
  })
}

test "with daily runs, even if any one fails, a service lasts across renewals and a gap" {
  failed_day = each(1..=25)
  at_the_desk(() => {
    set_renewals(true)
    var rows: List<Text> = ["1,digital,2026-12-04,2027-01-03"]
    set_rows("billing", [
      "1,digital,2027-01-15,2027-01-21,,,canceled",
      "{rows[0]},,,canceled",
      "1,digital,2027-01-04,2027-01-07,,,active",
    ])
    expect_access_through_the_21st(edit rows, failed_day)
  })
}

test "a dry run lists the corrections and sends none" {
  at_the_desk(() => {
    expect run_command(dry_run_arguments)
      == CommandResult { stdout: "Corrections:\n{starts}{stops}" }
    expect Exec.calls.size == 3
  })
}

fn expect_refusal(command_line: Str, message: Str) {
  at_the_desk(() => {
    stderr = "who-gets-the-paper: {message}\n"
    expect run_command(command_line) == CommandResult { exit_code: 2, stderr }
    expect Exec.calls.is_empty()
  })
}

test "a date, even today's, is refused without --dry-run or --send" {
  date = each("2027-01-17", "{time.date(Clock.now())}")
  expect_refusal("desk --date {date}", "--date needs either --dry-run or --send")
}

test "--dry-run with --send is refused, with or without a date" {
  expect_refusal(
    each("desk --dry-run --send", "desk --send --date 2027-01-07 --dry-run"),
    "give either --dry-run or --send, but not both",
  )
}

test "the daily run sends, with or without --send" {
  at_the_desk(() => {
    set_export("billing", "1,digital,1970-01-01,9999-12-31,,,active\nEND,1\n")
    for name in ["access", "delivery"] { set_export(name, "END,0\n") }
    expect run_command(each("desk", "desk --send")).exit_code == 0
    expect sent_to("update-access") == "start,1,digital,1970-01-01,9999-12-31\nEND,1\n"
  })
}

test "no update is run if there's nothing to correct" {
  at_the_desk(() => {
    expect run_command("desk --date 2030-01-01 --send") == CommandResult {} and Exec.calls.size == 3
  })
}

test "a failed update is reported, and the other system still gets its corrections" {
  at_the_desk(() => {
    (code, reason) = each((9, "it ended with status 9"), (0, "it didn't read all of its input"))
    set_command("update-access", Script { code })
    result = run_command(arguments)
    expect result.exit_code == 4 and result.stderr.contains("the access update failed: {reason};")
    expect result.stderr.ends_with("sent 2 corrections to delivery\n")
  })
}

test "an export that fails, even long after its closing count, prevents all corrections" {
  at_the_desk(() => {
    name = each("billing", "access", "delivery")
    set_command(name, Script { steps: [:stdout("END,0\n"), :sleep(1m)], code: 5 })
    expect_nothing_sent(run_command(arguments), "the {name} export failed: it ended with status 5")
  })
}

test "an export with no closing count prevents all corrections" {
  at_the_desk(() => {
    set_export("delivery", delivery.replace("END,1\n", ""))
    reason = "the delivery export, line 1: it ends without its closing count"
    expect_nothing_sent(run_command(arguments), reason)
  })
}

test "an export that goes out of order after the others have ended prevents all corrections" {
  at_the_desk(() => {
    set_export("access", "9,daily,2026-01-01,2027-12-31\n1,daily,2026-01-01,2027-12-31\nEND,2\n")
    expect_nothing_sent(
      run_command(arguments),
      "the access export, line 2: subscriber 1 comes after 9",
    )
  })
}

test "an export that outlasts the timeout prevents all corrections" {
  at_the_desk(() => {
    set_command("access", Script { steps: [:sleep(24h)], ignores_signals: true })
    expect_nothing_sent(
      run_command("{arguments} --timeout 1m"),
      "the access export failed: it timed out",
    )
  })
}

test "with no --timeout, an export that hangs is stopped after two hours, and the next run goes ahead" {
  at_the_desk(() => {
    Exec.register_once("/bin/bash", Script { steps: [:sleep(1000h)] }, ["access"])
    stuck = start_command(arguments)
    expect stuck.wait_for_exit(2h - 1s) is none and stuck.wait_for_exit(5s) == 3
    expect stuck.stderr().contains("the access export failed: it timed out")
    expect run_command(arguments).exit_code == 0
  })
}

test "whichever command hangs, the folder is free again once the timeout has passed" {
  hung = each("billing", "access", "delivery", "update-access", "update-delivery")
  (option, timeout) = each(("", 2h), (" --timeout 1m", 1m), (" --timeout 5h", 5h))
  at_the_desk(() => {
    script = Script { steps: [:sleep(1000h)], ignores_signals: each(false, true) }
    Exec.register_once("/bin/bash", script, [hung])
    stuck = start_command(arguments + option)
    expect stuck.wait_for_exit(timeout - 1s) is none and run_command(arguments).exit_code == 2
    expect stuck.wait_for_exit(5s) == if hung.starts_with("update") { 4 } else { 3 }
    expect run_command(arguments).exit_code == 0
  })
}

// Each export is far longer than a pipe holds, so the others can't finish while one hangs.
test "wherever an export hangs, the timeout names that export, and comes on time" {
  hung = each(Book.all)
  lines_before_hang = each(0, 1, 5000, 10_000, 10_001)
  is_slow_to_stop = each(false, true)
  paid = DrawnRow { plan: :daily, term: (0, 3), hold: none, is_canceled: false }
  reader = Reader { billing: paid, access: paid, delivery: paid, again: none, extra: none }
  paper = Newspaper { readers: List.filled(10_000, reader), grace: 0 }
  at_the_desk(() => {
    set_up(paper, 0)
    whole = model.with_count(paper.rows(hung))
    text = whole.lines()[..lines_before_hang].map(line => "{line}\n").join("")
    set_command(hung.name, Script {
      steps: [:stdout(text), :sleep(24h)],
      ignores_signals: is_slow_to_stop,
    })

    started = Clock.monotonic()
    result = run_command("{arguments} --timeout 1m")
    expect_nothing_sent(result, "the {hung} export failed: it timed out")
    expect 1m <= Clock.monotonic() - started <= 1m + 5s
  })
}

test "bad settings start no command" {
  at_the_desk(() => {
    (from, to) = each(
      ("14", "-1"),
      ("grace_days", "grace"),
      (`: "billing"`, `: " "`),
      (`["access"]`, `["web"]`),
      (`"plans"`, `"renewals": "yes", "plans"`),
    )
    write_file("desk/desk.json", desk_json.replace(from, to))
    expect run_command(arguments).exit_code == 2 and Exec.calls.is_empty()
  })
}

fn set_passes(passes: Str = `["staff", "library"]`, renewals: Bool = false, limit: Int = 2) {
  settings = "limit\": {limit}, \"renewals\": {renewals}, \"passes\": {passes}"
  write_file("desk/desk.json", desk_json.replace(`limit": 2`, settings))
}

test "passes that aren't a list of names, or that name a plan, start no command" {
  at_the_desk(() => {
    set_passes(
      each(`["staff", "digital"]`, `"staff"`, "null", `{}`, `["staff", 1]`, "[null]", `[""]`)
    )
    result = run_command(each(arguments, dry_run_arguments))
    expect result.exit_code == 2 and result.stdout == "" and Exec.calls.is_empty()
    expect result.stderr.contains("passes")
  })
}

const year = "2027-01-01,2027-12-31"

test "a pass in a service's own row is left out, but only if the desk names it" {
  passes: Text? = each(`["staff", "library"]`, "[]", none)
  at_the_desk(() => {
    if passes is some(setting) { set_passes(setting) }
    set_rows("billing", [])
    set_rows("access", ["1,staff,{year}"])
    set_rows("delivery", ["1,staff,{year},,"])
    stdout = "For a person:\n" + unbilled(1, "access", "staff") + unbilled(1, "delivery", "staff")
    is_listed = passes is none or passes == "[]"
    expect run_command(arguments)
      == if is_listed { CommandResult { exit_code: 1, stdout } } else { CommandResult {} }
    expect Exec.calls.size == 3
  })
}

// Returns the report's line for a year on an unlisted plan, with no billing row.
fn unbilled(number: Int, service: Str, plan: Str) -> Text {
  "  {number} {service}: the desk has no plan called {plan} "
    + "(billing has nothing; {service} has {plan} 2027-01-01 to 2027-12-31)\n"
}

test "a pass in billing is left out too, and may be named twice" {
  at_the_desk(() => {
    set_passes(`["library", "staff", "library"]`)
    set_rows("billing", ["1,library,{year},,,active", "2,digital,2027-01-01,2027-01-31,,,active"])
    set_rows("access", ["1,library,{year}"])
    set_rows("delivery", [])
    expect run_for_effects() == Effects {
      exit_code: 0,
      report: "Corrections:\n  2 access: start (billing has {january}; access has nothing)\n",
      to_access: "start,2,digital,2027-01-01,2027-02-14\nEND,1\n",
      to_delivery: none,
    }
  })
}

test "only a pass's exact name is left out" {
  at_the_desk(() => {
    set_passes()
    set_rows("billing", [])
    set_rows("access", ["1,staff,{year}", "2,Staff,{year}", "3,comp,{year}"])
    set_rows("delivery", [])
    stdout = "For a person:\n" + unbilled(2, "access", "Staff") + unbilled(3, "access", "comp")
    expect run_command(arguments) == CommandResult { exit_code: 1, stdout }
  })
}

test "a pass that's left out isn't stopped, and doesn't count toward the limit" {
  at_the_desk(() => {
    set_passes(limit: 1)
    set_rows("billing", ["1,digital,2026-01-01,2026-11-30,,,active"])
    set_rows("access", ["1,staff,{year}", "2,digital,{year}", "3,library,{year}"])
    set_rows("delivery", [])
    expect run_for_effects() == Effects {
      exit_code: 0,
      report: "Corrections:\n"
        + "  2 access: stop (billing has nothing; access has digital 2027-01-01 to 2027-12-31)\n",
      to_access: "stop,2,digital,{year}\nEND,1\n",
      to_delivery: none,
    }
  })
}

test "with renewals, a pass that's renewed or still to come is left out" {
  at_the_desk(() => {
    set_passes(renewals: true)
    set_rows("billing", [
      "1,library,2028-01-01,2028-12-31,,,active",
      "1,library,{year},,,active",
      "2,staff,2027-02-01,2027-12-31,,,active",
    ])
    set_rows("access", ["1,library,{year}"])
    set_rows("delivery", ["1,library,{year},,"])
    expect run_command(arguments) == CommandResult {} and Exec.calls.size == 3
  })
}

test "a paying reader's pass is listed only if they're locked out, or are about to be" {
  at_the_desk(() => {
    set_passes(renewals: true)
    set_rows("billing", [
      "1,digital,2027-01-01,2027-01-31,,,active",
      "2,digital,2027-01-01,2027-01-31,,,active",
      "2,staff,2027-02-01,2027-12-31,,,active",
      "3,digital,2027-01-01,2027-01-31,,,active",
      "4,digital,2027-01-01,2027-01-31,,,active",
    ])
    set_rows("access", [
      "1,staff,2027-02-01,2027-12-31",
      "3,library,2026-01-08,2027-01-07",
      "4,staff,{year}",
    ])
    set_rows("delivery", [])
    result = run_command(arguments)
    expect result.exit_code == 1 and Exec.calls.size == 3
    expect result.stdout.lines() == [
      "For a person:",
      "  1 access: the desk has no plan called staff (billing has {january}; "
        + "access has staff 2027-02-01 to 2027-12-31)",
      "  2 access: the desk has no plan called staff (billing has {january}, "
        + "then staff 2027-02-01 to 2027-12-31; access has nothing)",
      "  3 access: the desk has no plan called library (billing has {january}; "
        + "access has library 2026-01-08 to 2027-01-07)",
    ]
  })
}

const staff_case = "the desk has no plan called staff"

test "a pass to come doesn't hide a wrong plan, or a hold that delivery lacks" {
  at_the_desk(() => {
    set_passes(renewals: true)
    set_rows("billing", [
      "1,daily,2027-01-01,2027-01-31,,,active",
      "1,staff,2027-02-01,2027-12-31,,,active",
      "2,daily,2027-01-01,2027-01-31,2027-01-05,2027-01-20,active",
      "2,staff,2027-02-01,2027-12-31,,,active",
      "3,daily,2027-01-01,2027-01-31,,,active",
      "3,staff,2027-02-01,2027-12-31,,,active",
    ])
    set_rows("access", [1, 2, 3].map(number => "{number},daily,2027-01-01,2027-01-31"))
    set_rows("delivery", [
      "1,sunday,2027-01-01,2027-01-31,,",
      "2,daily,2027-01-01,2027-01-31,,",
      "3,daily,2027-01-01,2027-01-31,,",
    ])
    daily = "daily 2027-01-01 to 2027-01-31"
    staff = "staff 2027-02-01 to 2027-12-31"
    result = run_command(arguments)
    expect result.exit_code == 1 and Exec.calls.size == 3
    expect result.stdout.lines() == [
      "For a person:",
      "  1 delivery: {staff_case} (billing has {daily}, then {staff}; "
        + "delivery has sunday 2027-01-01 to 2027-01-31)",
      "  2 delivery: {staff_case} (billing has {daily}, on hold 2027-01-05 to 2027-01-20, "
        + "then {staff}; delivery has {daily})",
    ]
  })
}

test "a pass to come doesn't hide a service that's running and isn't owed" {
  at_the_desk(() => {
    set_passes(renewals: true)
    set_rows("billing", [
      "1,daily,2025-01-01,2025-06-30,,,canceled",
      "1,staff,2028-01-01,2028-12-31,,,active",
      "2,digital,2027-01-01,2027-01-31,,,active",
      "2,staff,2027-02-01,2027-12-31,,,active",
    ])
    set_rows("access", ["1,daily,2025-01-01,9999-12-31", "2,digital,2027-01-01,2027-01-31"])
    set_rows("delivery", ["1,daily,2025-01-01,9999-12-31,,", "2,daily,2027-01-01,2027-01-31,,"])
    staff = "staff 2028-01-01 to 2028-12-31"
    endless = "daily 2025-01-01 to 9999-12-31"
    result = run_command(arguments)
    expect result.exit_code == 1 and Exec.calls.size == 3
    expect result.stdout.lines() == [
      "For a person:",
      "  1 access: {staff_case} (billing has {staff}; access has {endless})",
      "  1 delivery: {staff_case} (billing has {staff}; delivery has {endless})",
      "  2 delivery: {staff_case} (billing has {january}, then staff 2027-02-01 to 2027-12-31; "
        + "delivery has daily 2027-01-01 to 2027-01-31)",
    ]
  })
}

test "delivery on a pass is listed if it lacks a day of billing's hold, today or later" {
  at_the_desk(() => {
    set_passes()
    set_rows("billing", [
      "1,staff,{year},2027-01-05,2027-01-07,active",
      "2,staff,{year},2027-02-01,2027-02-10,active",
      "3,staff,{year},2027-01-02,2027-01-06,active",
      "4,staff,{year},2027-01-05,2027-01-20,active",
    ])
    set_rows("access", [])
    set_rows("delivery", [
      "1,staff,{year},,",
      "2,staff,{year},2027-02-01,2027-02-09",
      "3,staff,{year},,",
    ])
    staff = "staff 2027-01-01 to 2027-12-31"
    result = run_command(arguments)
    expect result.exit_code == 1 and Exec.calls.size == 3
    expect result.stdout.lines() == [
      "For a person:",
      "  1 delivery: {staff_case} (billing has {staff}, on hold 2027-01-05 to 2027-01-07; "
        + "delivery has {staff})",
      "  2 delivery: {staff_case} (billing has {staff}, on hold 2027-02-01 to 2027-02-10; "
        + "delivery has {staff}, on hold 2027-02-01 to 2027-02-09)",
    ]
  })
}

test "a pass is left out if the service is right, isn't running, or is on a pass today" {
  at_the_desk(() => {
    set_passes(renewals: true)
    set_rows("billing", [
      "1,daily,2027-01-01,2027-01-31,2027-01-05,2027-01-20,active",
      "1,staff,2027-02-01,2027-12-31,,,active",
      "2,staff,{year},,,active",
      "3,staff,2026-01-01,2026-12-31,,,active",
      "4,daily,2027-01-01,2027-01-31,,,active",
      "5,staff,2027-02-01,2027-12-31,,,active",
    ])
    set_rows("access", [
      "1,daily,2027-01-01,2027-01-31",
      "2,daily,{year}",
      "3,digital,{year}",
      "4,staff,{year}",
      "5,daily,2027-02-01,2027-12-31",
    ])
    set_rows("delivery", [
      "1,daily,2027-01-01,2027-01-31,2027-01-07,2027-01-20",
      "2,sunday,{year},,",
      "4,staff,{year},,",
    ])
    expect run_command(arguments) == CommandResult {} and Exec.calls.size == 3
  })
}

const mark = "\u{feff}"

test "settings that begin with a byte-order mark let a locked-out reader in" {
  at_the_desk(() => {
    write_file("desk/desk.json", mark + desk_json)
    set_rows("billing", ["1,digital,2027-01-01,2027-01-31,,,active"])
    set_rows("access", [])
    set_rows("delivery", [])
    expect run_command(arguments) == CommandResult {
      stdout: "Corrections:\n  1 access: start (billing has {january}; access has nothing)\n",
      stderr: "who-gets-the-paper: sent 1 correction to access\n",
    }

    expect sent_to("update-access") == "start,1,digital,2027-01-01,2027-02-14\nEND,1\n"
  })
}

test "settings with a mark and CR LF keep their renewals and passes in a dry run" {
  at_the_desk(() => {
    settings = desk_json.replace(`"plans"`, `"renewals": true, "passes": ["staff"], "plans"`)
    write_file("desk/desk.json", mark + settings.replace("\n", "\r\n"))
    set_rows("billing", [
      "1,digital,2027-01-01,2027-01-31,,,active", "1,digital,2027-02-01,2027-02-28,,,active",
    ])
    set_rows("access", ["1,digital,2027-01-01,2027-01-31", "2,staff,{year}", "3,comp,{year}"])
    set_rows("delivery", [])
    expect run_command(dry_run_arguments) == CommandResult {
      exit_code: 1,
      stdout: "Corrections:\n"
        + "  1 access: change (billing has {january}, then {february}; access has {january})\n"
        + "For a person:\n"
        + "  3 access: the desk has no plan called comp "
        + "(billing has nothing; access has comp 2027-01-01 to 2027-12-31)\n",
    }
  })
}

test "the removal limit holds when the settings and all three exports begin with a mark" {
  at_the_desk(() => {
    write_file("desk/desk.json", mark + desk_json.replace(`limit": 2`, `limit": 0`))
    set_export("billing", "{mark}1,daily,2027-01-01,2027-01-31,,,active\nEND,1\n")
    set_export(
      "access",
      "{mark}1,daily,2027-01-01,2027-01-31\n2,digital,2026-01-01,2027-12-31\nEND,2\n",
    )
    set_export("delivery", "{mark}END,0\n")
    result = run_command(arguments)
    expect result.exit_code == 1
    expect result.stdout.lines() == [
      "Corrections:",
      "  1 delivery: start (billing has daily 2027-01-01 to 2027-01-31; delivery has nothing)",
      "Removals held for a person (1 found, limit 0):",
      "  2 access: stop (billing has nothing; access has digital 2026-01-01 to 2027-12-31)",
    ]
    expect sent_to("update-access") is none
    expect sent_to("update-delivery") == "start,1,daily,2027-01-01,2027-02-14,,\nEND,1\n"
  })
}

test "bad settings get the same message with or without a mark, and two marks are refused" {
  (settings, problem) = each(
    (`{"grace_days": -1}`, ":1: grace_days must be 0 to 4294967295"),
    ("{mark}\{\"grace_days\": -1}", ":1: grace_days must be 0 to 4294967295"),
    ("{mark}{mark}{desk_json}", " must be JSON, but starts with a byte order mark (U+FEFF)"),
  )
  at_the_desk(() => {
    write_file("desk/desk.json", settings)
    stderr = "who-gets-the-paper: \"desk/desk.json\"{problem}\n"
    expect run_command(arguments) == CommandResult { exit_code: 2, stderr }
    expect Exec.calls.is_empty()
  })
}

test "while one run is sending, another is refused unless it's a dry run" {
  at_the_desk(() => {
    set_command("update-delivery", Script { steps: [:read_to_end, :sleep(10m)] })
    first = start_command(arguments)
    wait(1m)
    expect run_command(arguments)
      == CommandResult { exit_code: 2, stderr: "who-gets-the-paper: another run is using desk\n" }
    expect run_command(dry_run_arguments).exit_code == 0
    expect first.wait_for_exit(1h) == 0
    expect Exec.calls.count(words => words.has("update-access")) == 1
  })
}

test "of three runs that start together, only one reads the exports and sends corrections" {
  at_the_desk(() => {
    set_command("billing", Script { steps: [:sleep(1m), :stdout(billing)] })
    runs = List.filled_by(3, _ => start_command(arguments))
    expect runs.filter_map(process => process.wait_for_exit(1h)).sorted() == [0, 2, 2]
    expect Exec.calls.size == 5
  })
}

// Puts a copy of the desk in its place.
fn replace_the_desk() {
  scenarios.main_host().run_function(() => io.rename("desk", "trial"))
  write_file("desk/desk.json", desk_json)
}

test "once a desk is replaced, its run starts no update, and the new desk's run goes ahead" {
  (slow, exit_code, updates) = each(("billing", 3, 0), ("update-access", 4, 1))
  at_the_desk(() => {
    steps: List<exec.ScriptStep> = if updates == 0 { [:stdout(billing)] } else { [:read_to_end] }
    set_command(slow, Script { steps: steps + [:sleep(10m)] })
    first = start_command(arguments)
    wait(1m)
    replace_the_desk()
    second = start_command(arguments)
    expect first.wait_for_exit(1h) == exit_code and second.wait_for_exit(1h) == 0
    expect first.stderr().ends_with("was moved or replaced; no corrections were sent to delivery\n")
    expect Exec.calls.count(words => words.has("update-access")) == updates + 1
    expect Exec.calls.count(words => words.has("update-delivery")) == 1
  })
}

test "a signal during the exports stops them, and nothing is sent" {
  at_the_desk(() => {
    set_command("access", Script { steps: [:stdout(access), :sleep(1h)] })
    process = start_command(arguments)
    wait(1m)
    process.signal(:int)
    expect process.wait_for_exit(1m) == 130
    expect process.stderr() == "who-gets-the-paper: interrupted; no corrections were sent\n"
    expect Exec.calls.size == 3 and Exec.signals.has(:term)
  })
}

test "whatever fails, an update gets only right corrections, and a closing count only after all of them" {
  at_the_desk(() => {
    // Reader 2 has paid here, but a billing export that was cut short would leave them out.
    set_export("billing", billing.replace("2026-11-30", "2027-11-30"))
    result = simulate(() => run_command(arguments))
    for (line, whole) in [
      ("update-access", "start,1,daily,2027-01-01,2027-02-14\nEND,1\n"),
      ("update-delivery", "start,1,daily,2027-01-01,2027-02-14,,\nEND,1\n"),
    ] {
      sent = sent_to(line)
      expect whole.starts_with(sent else "")
      if result.exit_code == 0 { expect sent == whole }
      if result.exit_code is 2 | 3 { expect sent is none }
    }
  })
}

test "cases for a person are listed even if an update fails, and they get no correction" {
  at_the_desk(() => {
    set_export("access", "2,daily,2026-01-01,2027-12-31\n2,digital,2026-01-01,2027-12-31\nEND,2\n")
    set_export("delivery", "1,staff,2026-01-01,2027-12-31,,\n" + delivery.replace("END,1", "END,2"))
    set_command("update-access", Script { steps: [:read_to_end], code: 1 })
    result = run_command(arguments)
    expect result.exit_code == 4
    expect result.stdout.lines()[2..] == [
      "For a person:",
      "  1 delivery: the desk has no plan called staff (billing has daily 2027-01-01 to "
        + "2027-01-31; delivery has staff 2026-01-01 to 2027-12-31)",
      "  2 access: conflicting duplicates (daily 2026-01-01 to 2027-12-31; "
        + "digital 2026-01-01 to 2027-12-31)",
    ]
    expect sent_to("update-access") == "start,1,daily,2027-01-01,2027-02-14\nEND,1\n"
    expect sent_to("update-delivery") is none
  })
}

fn set_up(paper: Newspaper, limit: Int) {
  write_file("desk/desk.json", paper.desk_json(limit))
  for book in Book.all { set_export(book.name, model.with_count(paper.rows(book))) }
}

fn run_for_effects() -> Effects {
  result = run_command(arguments)
  Effects {
    exit_code: result.exit_code,
    report: result.stdout,
    to_access: sent_to("update-access"),
    to_delivery: sent_to("update-delivery"),
  }
}

// Tries a limit that the removals exceed by one, one that they just meet, and one with room left.
fn expect_to_match_model(paper: Newspaper) {
  limit = max(paper.removals() + each(-1, 0, 1), 0)
  at_the_desk(() => {
    set_up(paper, limit)
    expect run_for_effects() == paper.effects(limit)
  })
}

test "the report, the exit code and both updates' input match the model's" (paper: Newspaper) {
  expect_to_match_model(paper)
}

fn draw_days(edit rng: random.Rng) -> (Offset, Offset) { (rng.below(7) - 3, rng.below(7) - 3) }

fn draw_row(edit rng: random.Rng) -> DrawnRow {
  unlisted: Plan = if rng.below(3) == 0 { :gift } else { :staff }
  DrawnRow {
    plan: [Plan.daily, :sunday, :digital, unlisted][rng.below(4)],
    term: draw_days(edit rng),
    hold: if rng.below(2) == 0 { draw_days(edit rng) } else { none },
    is_canceled: rng.below(3) == 0,
  }
}

// Generated newspapers are small. This one's findings also overflow from memory to the spool's
// file.
fn large_newspaper() -> Newspaper {
  var rng = random.new(1), readers = List<Reader>()
  for _ in 0..600 {
    rows =
      List<DrawnRow?>.filled_by(3, _ => if rng.below(5) > 0 { draw_row(edit rng) } else { none })
    book = Book.all[rng.below(3)]
    readers.push(Reader {
      billing: rows[0],
      access: rows[1],
      delivery: rows[2],
      again: if rng.below(5) == 0 { book } else { none },
      extra: if rng.below(10) == 0 { (book, draw_row(edit rng)) } else { none },
    })
  }

  Newspaper { readers, grace: 2 }
}

test "a large newspaper, with every kind of finding, matches the model" {
  paper = large_newspaper()
  report = paper.effects(0).report
  for service in ["access", "delivery"] {
    for kind in ["start", "change", "stop", "the desk has no", "it's running", "conflicting"] {
      expect report.contains("{service}: {kind}")
    }
  }

  expect report.contains("delivery: the vacation") and report.contains("billing: conflicting")
  expect_to_match_model(paper)
}

// Returns terms that share no day, in any order. Some have gaps between them, and a few are
// unlisted.
fn draw_terms(edit rng: random.Rng) -> List<DrawnRow> {
  var terms = List<DrawnRow>(), first = -3
  while first <= 3 {
    last = min(first + rng.below(3), 3)
    var row = DrawnRow { ..draw_row(edit rng), term: (first, last) }
    if rng.below(2) == 0 { row.plan = :daily }
    if rng.below(3) > 0 { terms.push(row) }
    first = last + 1
  }

  rng.shuffle(edit terms)
  terms
}

// A generated reader's terms nearly always conflict, and these seldom do.
fn renewing_newspaper(seed: u64) -> Newspaper {
  var rng = random.new(seed), readers = large_newspaper().readers
  for edit reader in readers {
    reader.other_terms = draw_terms(edit rng)
    reader.billing = reader.other_terms.pop()
  }

  Newspaper { readers, grace: rng.below(3), renewals: true }
}

test "a newspaper whose readers renew matches the model" {
  paper = renewing_newspaper(each(1, 2, 3, 4, 5, 6))
  renewed = paper.effects(0).report.lines().filter(line => line.contains(", then ")).join("\n")
  for kind in ["start", "change", "stop", "the desk has no", "it's running", "the vacation"] {
    expect renewed.contains("delivery: {kind}")
  }

  expect_to_match_model(paper)
}

test "the order of a reader's billing rows changes only which two a conflict shows" {
  var paper = renewing_newspaper(each(1, 2, 3)), rng = random.new(7)
  paper.has_pass = each(false, true)
  limit = paper.removals()
  expected = without_conflicting_rows(paper.effects(limit))
  for edit reader in paper.readers {
    if reader.billing.take() is some(row) { reader.other_terms.push(row) }
    if reader.extra is some((:billing, row)) { reader.other_terms.push(row) }
    rng.shuffle(edit reader.other_terms)
  }

  at_the_desk(() => {
    set_up(paper, limit)
    expect without_conflicting_rows(run_for_effects()) == expected
  })
}

fn without_conflicting_rows(effects: Effects) -> Effects {
  lines = effects.report.lines().map(line => line.cut_text("billing: conflicting duplicates").0)
  Effects { ..effects, report: lines.join("\n") }
}

test "allowing renewals makes no difference to readers with only one term" {
  var paper = Newspaper { ..large_newspaper(), has_pass: each(false, true) }
  paper.readers.retain(reader => reader.extra is not some((:billing, _)))
  limit = paper.removals()
  at_the_desk(() => {
    set_up(Newspaper { ..paper, renewals: each(false, true) }, limit)
    expect run_for_effects() == paper.effects(limit)
  })
}

test "a newspaper with a pass matches the model, with or without renewals" {
  plain = each(large_newspaper(), renewing_newspaper(1), renewing_newspaper(2))
  paper = Newspaper { ..plain, has_pass: true }
  reason = "the desk has no plan called staff"
  expect 0 < paper.effects(0).report.count(reason) < plain.effects(0).report.count(reason)
  expect_to_match_model(paper)
}

test "naming a pass changes nothing that's sent or counted, and no line about anything else" {
  plain = each(large_newspaper(), renewing_newspaper(3))
  limit = plain.removals() - each(0, 1)
  at_the_desk(() => {
    set_up(Newspaper { ..plain, has_pass: true }, limit)
    expect without_staff_cases(run_for_effects()) == without_staff_cases(plain.effects(limit))
  })
}

fn without_staff_cases(effects: Effects) -> Effects {
  lines = effects.report.lines().filter(line => not line.contains("no plan called staff"))
  Effects { ..effects, report: lines.join("\n") }
}

fn expect_one_run_to_be_enough(paper: Newspaper) {
  at_the_desk(() => {
    set_up(paper, each(0, paper.removals()))
    expect run_command(arguments).exit_code <= 1
    for service in [Book.access, :delivery] {
      var rows = paper.rows(service)
      model.apply(edit rows, sent_to("update-{service}") else "")
      set_export(service.name, model.with_count(rows))
    }

    started = Exec.calls.size
    again = run_command(arguments)
    expect again.exit_code <= 1 and not again.stdout.contains("Corrections:")
    expect Exec.calls.size == started + 3
  })
}

test "once both systems have applied what they were sent, a second run sends nothing" (
  paper: Newspaper,
) {
  expect_one_run_to_be_enough(paper)
}

test "one run is enough for a large newspaper too, with or without renewals" {
  expect_one_run_to_be_enough(each(large_newspaper(), renewing_newspaper(1)))
}

// A position is taken modulo the number of bytes or rows.
type Damage =
  | exits_badly
  | cut_short(u16)
  | row_lost(u16)
  | row_repeated(u16)
  | row_garbled(u16)
  | out_of_order(u16)
  | row_after_count

fn damaged_export(rows: List<Text>, damage: Damage) -> Text {
  whole = model.with_count(rows)
  var lines: List<Text> = whole.lines().map(line => copy line)
  match damage {
    :exits_badly => {}
    // The last line feed may be left off, so this always cuts more than that.
    :cut_short(at) => return whole[..at % (whole.size - 1)]
    :row_lost(at) => _ = lines.remove(at % rows.size)
    :row_repeated(at) => lines.insert(at % rows.size, rows[at % rows.size])
    :row_garbled(at) => lines[at % rows.size] = rows[at % rows.size].replace("2027-01", "2027-13")
    :out_of_order(at) => {
      lines.insert(at % rows.size + 1, "1,{rows[0].cut(',').1 else ""}")
      lines[lines.size - 1] = "END,{rows.size + 1}"
    }
    :row_after_count => lines.push(rows[rows.size - 1])
  }

  lines.join("\n") + "\n"
}

// The second half of the damaged export comes long after the others have ended.
fn expect_damage_to_stop_all(paper: Newspaper, book: Book, damage: Damage) {
  at_the_desk(() => {
    set_up(paper, paper.removals())
    text = damaged_export(paper.rows(book), damage)
    half = text.size / 2
    set_command(book.name, Script {
      steps: [:stdout(text[..half]), :sleep(1m), :stdout(text[half..])],
      code: if damage is :exits_badly { 1 } else { 0 },
    })

    result = run_command(arguments)
    expect result.exit_code == 3 and result.stdout == "" and Exec.calls.size == 3
    expect result.stderr.starts_with("who-gets-the-paper: the {book} export")
  })
}

test "any damage to any export prevents all corrections" (
  drawn: Newspaper,
  book: Book,
  damage: Damage,
) {
  // This reader gives each export a row to damage, and needs a correction in both systems.
  paid = DrawnRow { plan: :daily, term: (0, 3), hold: none, is_canceled: false }
  ended = DrawnRow { ..paid, term: (-3, -1) }
  first = Reader { billing: paid, access: ended, delivery: ended, again: none, extra: none }
  expect_damage_to_stop_all(Newspaper { ..drawn, readers: [first] + drawn.readers }, book, damage)
}

test "damage that comes after many findings prevents all corrections too" {
  damage = each(Damage.exits_badly, :row_lost(400), :out_of_order(400))
  expect_damage_to_stop_all(large_newspaper(), each(Book.all), damage)
}

test "the desk is told what's wrong with an export" {
  at_the_desk(() => {
    (text, flaw) = each(
      ("2,\"daily\n", "line 1: a quote isn't closed"),
      ("2,daily\nEND,1\n", "line 1: the row has the wrong number of columns"),
      ("END,none\n", "line 1: the closing line isn't END,COUNT"),
      (access.replace("END,1", "END,3"), "line 2: the closing count is 3, but the rows number 1"),
      ("END,0\n{access}", "line 2: it goes on after its closing count"),
    )

    set_export("access", text)
    expect_nothing_sent(run_command(arguments), "the access export, {flaw}")
  })
}

test "whatever fails, no removal is sent while they exceed the limit" {
  // This is enough to reach the spool's file, so that the disk can fail too.
  paper = Newspaper { readers: large_newspaper().readers[..200], grace: 2 }
  limit = paper.removals() - 1
  whole = paper.effects(limit)
  at_the_desk(() => {
    set_up(paper, limit)
    seen = simulate(run_for_effects)
    expect (whole.to_access else "").starts_with(seen.to_access else "")
    expect (whole.to_delivery else "").starts_with(seen.to_delivery else "")
    if seen.exit_code <= 1 { expect seen == whole }
    if seen.exit_code is 2 | 3 { expect seen.to_access is none and seen.to_delivery is none }
  })
}
