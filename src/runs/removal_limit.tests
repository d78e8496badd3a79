// The desk's limit on removals.
import server/scenarios
import ../main {
  Settings, at_the_desk, december, run, set_newspaper, set_rows, set_settings, starts, stops,
}
import ../model { Effects, Newspaper, finished }
import ./newspapers { large_newspaper }

with scenarios

test "removals up to the limit are sent along with the other corrections" {
  at_the_desk(() => {
    expect run() == Effects {
      exit_code: 0,
      report: model.as_lines(["Corrections:"] + starts + stops),
      messages: "who-gets-the-paper: sent 2 corrections to access\n"
        + "who-gets-the-paper: sent 2 corrections to delivery\n",
      commands_started: 5,
      to_access: "start,1,daily,2027-01-01,2027-02-14\nstop,2,daily,2026-01-01,2027-12-31\nEND,2\n",
      to_delivery: "start,1,daily,2027-01-01,2027-02-14,,\n"
        + "stop,2,daily,2026-01-01,2027-12-31,,\nEND,2\n",
    }
  })
}

test "if both systems' removals together exceed the limit, only the other corrections are sent" {
  at_the_desk(() => {
    set_settings(Settings { removal_limit: 1 })
    expect run()
      == finished(
        exit_code: 1,
        report: ["Corrections:"]
          + starts
          + ["Removals held for a person (2 found, limit 1):"]
          + stops,
        to_access: ["start,1,daily,2027-01-01,2027-02-14"],
        to_delivery: ["start,1,daily,2027-01-01,2027-02-14,,"],
      )
  })
}

test "a start keeps the months of a later row, and isn't held back by a limit of 0" {
  at_the_desk(() => {
    set_settings(Settings { removal_limit: 0 })
    set_rows("billing", ["1,digital,2027-01-01,2027-01-31,,,active"])
    set_rows("access", ["1,digital,2027-02-01,2027-12-31", "2,digital,2026-01-01,2027-12-31"])
    set_rows("delivery", [])
    expect run()
      == finished(
        exit_code: 1,
        report: [
          "Corrections:",
          "  1 access: start (billing has digital 2027-01-01 to 2027-01-31; "
            + "access has digital 2027-02-01 to 2027-12-31)",
          "Removals held for a person (1 found, limit 0):",
          "  2 access: stop (billing has nothing; access has digital 2026-01-01 to 2027-12-31)",
        ],
        to_access: ["start,1,digital,2027-01-01,2027-12-31"],
      )
  })
}

test "a reader whose last term has run out is stopped, and counts toward the limit" {
  at_the_desk(() => {
    set_settings(Settings { removal_limit: 1, renewals: true })
    set_rows("billing", [
      "1,digital,2026-11-01,2026-11-30,,,active",
      "1,digital,2026-10-01,2026-10-31,,,active",
      "2,digital,2026-12-01,2026-12-31,,,active",
      "2,digital,2027-01-01,2027-01-05,,,canceled",
      "3,digital,2026-11-01,2026-11-30,,,canceled",
      "3,digital,2026-12-01,2026-12-31,,,active",
    ])
    set_rows("access", [
      "1,digital,2026-10-01,2027-12-31",
      "2,digital,2026-12-01,2027-01-14",
    ])
    set_rows("delivery", [])
    expect run()
      == finished(
        exit_code: 1,
        report: [
          "Corrections:",
          "  3 access: start (billing has {december}; access has nothing)",
          "Removals held for a person (2 found, limit 1):",
          "  1 access: stop (billing has digital 2026-11-01 to 2026-11-30; "
            + "access has digital 2026-10-01 to 2027-12-31)",
          "  2 access: stop (billing has digital 2027-01-01 to 2027-01-05, canceled; "
            + "access has digital 2026-12-01 to 2027-01-14)",
        ],
        to_access: ["start,3,digital,2026-12-01,2027-01-14"],
      )
  })
}

test "held removals are listed after the corrections and the other cases for a person" {
  at_the_desk(() => {
    set_settings(Settings { removal_limit: 1 })
    set_rows("billing", [
      "1,daily,2026-11-24,2026-12-23,,,active",
      "2,sunday,2027-01-01,2027-01-31,,,active",
      "3,daily,2027-01-01,2027-01-31,,,active",
    ])
    set_rows("access", ["1,daily,2026-11-24,2027-12-31", "2,sunday,2027-01-01,2027-01-31"])
    set_rows("delivery", [
      "1,daily,2026-11-24,2027-12-31,,",
      "2,daily,2027-01-01,2027-01-31,,",
      "3,daily,2027-01-01,2027-01-31,,",
      "3,sunday,2027-01-01,2027-01-31,,",
    ])
    daily = "daily 2027-01-01 to 2027-01-31"
    sunday = "sunday 2027-01-01 to 2027-01-31"
    lapsed = "billing has daily 2026-11-24 to 2026-12-23"
    expect run()
      == finished(
        exit_code: 1,
        report: [
          "Corrections:",
          "  2 delivery: change (billing has {sunday}; delivery has {daily})",
          "For a person:",
          "  3 delivery: conflicting duplicates ({daily}; {sunday})",
          "Removals held for a person (2 found, limit 1):",
          "  1 access: stop ({lapsed}; access has daily 2026-11-24 to 2027-12-31)",
          "  1 delivery: stop ({lapsed}; delivery has daily 2026-11-24 to 2027-12-31)",
        ],
        to_delivery: ["change,2,sunday,2027-01-01,2027-02-14,,"],
      )
  })
}

test "whatever fails, no removal is sent while they exceed the limit" {
  // This is enough to reach the spool's file, so that the disk can fail too.
  paper = Newspaper { readers: large_newspaper().readers[..200], grace: 2 }
  limit = paper.removals() - 1
  whole = paper.effects(limit)
  at_the_desk(() => {
    set_newspaper(paper, limit)
    seen = simulate(() => run())
    expect (whole.to_access else "").starts_with(seen.to_access else "")
    expect (whole.to_delivery else "").starts_with(seen.to_delivery else "")

    // A fault on standard error loses a message, and nothing else.
    if seen.exit_code <= 1 { expect seen == Effects { ..whole, messages: seen.messages } }
    if seen.exit_code is 2 | 3 { expect seen.to_access is none and seen.to_delivery is none }
  })
}
