// The desk's limit on removals.
import server/scenarios { CommandResult, run_command }
import ../main {
  Settings, arguments, at_the_desk, december, run_for_effects, sent_to, set_rows, set_settings,
  set_up, starts, stops,
}
import ../model { Newspaper }
import ./newspapers { large_newspaper }

with scenarios

test "removals up to the limit are sent along with the other corrections" {
  at_the_desk(() => {
    expect run_command(arguments) == CommandResult {
      stdout: "Corrections:\n{starts}{stops}",
      stderr: "who-gets-the-paper: sent 2 corrections to access\n"
        + "who-gets-the-paper: sent 2 corrections to delivery\n",
    }

    expect sent_to("update-access")
      == "start,1,daily,2027-01-01,2027-02-14\nstop,2,daily,2026-01-01,2027-12-31\nEND,2\n"
    expect sent_to("update-delivery")
      == "start,1,daily,2027-01-01,2027-02-14,,\nstop,2,daily,2026-01-01,2027-12-31,,\nEND,2\n"
  })
}

test "if both systems' removals together exceed the limit, only the other corrections are sent" {
  at_the_desk(() => {
    set_settings(Settings { removal_limit: 1 })
    result = run_command(arguments)
    expect result.exit_code == 1
    expect result.stdout
      == "Corrections:\n{starts}Removals held for a person (2 found, limit 1):\n{stops}"
    expect sent_to("update-access") == "start,1,daily,2027-01-01,2027-02-14\nEND,1\n"
    expect sent_to("update-delivery") == "start,1,daily,2027-01-01,2027-02-14,,\nEND,1\n"
  })
}

test "a start keeps the months of a later row, and isn't held back by a limit of 0" {
  at_the_desk(() => {
    set_settings(Settings { removal_limit: 0 })
    set_rows("billing", ["1,digital,2027-01-01,2027-01-31,,,active"])
    set_rows("access", ["1,digital,2027-02-01,2027-12-31", "2,digital,2026-01-01,2027-12-31"])
    set_rows("delivery", [])
    result = run_command(arguments)
    expect result.exit_code == 1
    expect result.stdout.lines() == [
      "Corrections:",
      "  1 access: start (billing has digital 2027-01-01 to 2027-01-31; "
        + "access has digital 2027-02-01 to 2027-12-31)",
      "Removals held for a person (1 found, limit 0):",
      "  2 access: stop (billing has nothing; access has digital 2026-01-01 to 2027-12-31)",
    ]
    expect sent_to("update-access") == "start,1,digital,2027-01-01,2027-12-31\nEND,1\n"
  })
}

test "a reader whose last term has run out is stopped, and counts toward the limit" {
  at_the_desk(() => {
    set_settings(Settings { removal_limit: 1, renewals: true })
    set_rows("billing", [
      "1,digital,2026-11-01,2026-11-30,,,active",
      "1,digital,2026-10-01,2026-10-31,,,active",
      "2,digital,2026-12-01,2026-12-31,,,active",
      "2,digital,2027-01-01,2027-01-05,,,canceled",
      "3,digital,2026-11-01,2026-11-30,,,canceled",
      "3,digital,2026-12-01,2026-12-31,,,active",
    ])
    set_rows("access", [
      "1,digital,2026-10-01,2027-12-31",
      "2,digital,2026-12-01,2027-01-14",
    ])
    set_rows("delivery", [])
    result = run_command(arguments)
    expect result.exit_code == 1
    expect result.stdout.lines() == [
      "Corrections:",
      "  3 access: start (billing has {december}; access has nothing)",
      "Removals held for a person (2 found, limit 1):",
      "  1 access: stop (billing has digital 2026-11-01 to 2026-11-30; "
        + "access has digital 2026-10-01 to 2027-12-31)",
      "  2 access: stop (billing has digital 2027-01-01 to 2027-01-05, canceled; "
        + "access has digital 2026-12-01 to 2027-01-14)",
    ]
    expect sent_to("update-access") == model.with_count(["start,3,digital,2026-12-01,2027-01-14"])
  })
}

test "whatever fails, no removal is sent while they exceed the limit" {
  // This is enough to reach the spool's file, so that the disk can fail too.
  paper = Newspaper { readers: large_newspaper().readers[..200], grace: 2 }
  limit = paper.removals() - 1
  whole = paper.effects(limit)
  at_the_desk(() => {
    set_up(paper, limit)
    seen = simulate(run_for_effects)
    expect (whole.to_access else "").starts_with(seen.to_access else "")
    expect (whole.to_delivery else "").starts_with(seen.to_delivery else "")
    if seen.exit_code <= 1 { expect seen == whole }
    if seen.exit_code is 2 | 3 { expect seen.to_access is none and seen.to_delivery is none }
  })
}
