// What a reader with one term is sent.
import server/scenarios
import ../main {
  Settings, at_the_desk, dry_run_arguments, january, run, set_export, set_rows, set_settings,
}
import ../model { finished }

with scenarios

test "a start runs through the later of the last day owed and the replaced row's last day" {
  at_the_desk(() => {
    set_rows("billing", [
      "1,daily,2027-01-01,2027-01-31,,,canceled",
      "2,digital,2027-01-01,2027-01-31,,,active",
    ])
    set_rows("access", ["1,daily,2027-01-01,2027-01-31", "2,digital,2027-01-20,2027-02-05"])
    set_rows("delivery", ["1,sunday,2027-06-01,2027-08-31,,"])
    expect run()
      == finished(
        report: [
          "Corrections:",
          "  1 delivery: start (billing has daily 2027-01-01 to 2027-01-31, canceled; "
            + "delivery has sunday 2027-06-01 to 2027-08-31)",
          "  2 access: start (billing has {january}; access has digital 2027-01-20 to 2027-02-05)",
        ],
        to_access: ["start,2,digital,2027-01-01,2027-02-14"],
        to_delivery: ["start,1,daily,2027-01-01,2027-08-31,,"],
      )
  })
}

test "grace is added on the last paid day and the day before, unless the reader has canceled" {
  at_the_desk(() => {
    set_rows("billing", [
      "1,digital,2026-12-08,2027-01-07,,,active",
      "2,digital,2026-12-09,2027-01-08,,,active",
      "3,digital,2026-12-10,2027-01-09,,,active",
      "4,digital,2026-12-08,2027-01-07,,,canceled",
    ])
    set_rows("access", [
      "1,digital,2026-01-08,2027-01-07",
      "2,digital,2026-12-09,2027-01-08",
      "3,digital,2026-12-10,2027-01-09",
      "4,digital,2026-12-08,2027-01-07",
    ])
    set_rows("delivery", [])
    expect run()
      == finished(
        report: [
          "Corrections:",
          "  1 access: change (billing has digital 2026-12-08 to 2027-01-07; "
            + "access has digital 2026-01-08 to 2027-01-07)",
          "  2 access: change (billing has digital 2026-12-09 to 2027-01-08; "
            + "access has digital 2026-12-09 to 2027-01-08)",
        ],
        to_access: [
          "change,1,digital,2026-01-08,2027-01-21", "change,2,digital,2026-12-09,2027-01-22",
        ],
      )
  })
}

test "a row that's about to end partway through the grace is changed, but not one at its end" {
  at_the_desk(() => {
    set_rows("billing", [
      "1,digital,2026-12-01,2026-12-31,,,active",
      "2,digital,2026-11-25,2026-12-24,,,active",
      "3,digital,2026-11-26,2026-12-25,,,active",
      "4,digital,2026-11-26,2026-12-25,,,active",
    ])
    set_rows("access", [
      "1,digital,2026-12-01,2027-01-08",
      "2,digital,2026-11-25,2027-01-07",
      "3,digital,2026-11-26,2027-01-07",
      "4,digital,2026-11-26,2027-01-08",
    ])
    set_rows("delivery", [])
    expect run(dry_run_arguments) == finished(report: [
      "Corrections:",
      "  1 access: change (billing has digital 2026-12-01 to 2026-12-31; "
        + "access has digital 2026-12-01 to 2027-01-08)",
      "  3 access: change (billing has digital 2026-11-26 to 2026-12-25; "
        + "access has digital 2026-11-26 to 2027-01-07)",
    ])
  })
}

test "delivery's grace comes with billing's hold, and a hold that differs still goes to a person" {
  at_the_desk(() => {
    set_rows("billing", [
      "1,daily,2026-10-08,2027-01-07,2027-01-04,2027-01-10,active",
      "2,daily,2026-10-08,2027-01-07,,,active",
    ])
    set_rows("access", ["1,daily,2026-10-08,2027-01-21", "2,daily,2026-10-08,2027-01-07"])
    set_rows("delivery", [
      "1,daily,2026-10-08,2027-01-07,2027-01-04,2027-01-10",
      "2,daily,2026-10-08,2027-01-07,2027-01-06,2027-01-12",
    ])
    term = "daily 2026-10-08 to 2027-01-07"
    away = "{term}, on hold 2027-01-04 to 2027-01-10"
    expect run()
      == finished(
        exit_code: 1,
        report: [
          "Corrections:",
          "  1 delivery: change (billing has {away}; delivery has {away})",
          "  2 access: change (billing has {term}; access has {term})",
          "For a person:",
          "  2 delivery: the vacation holds differ (billing has {term}; "
            + "delivery has {term}, on hold 2027-01-06 to 2027-01-12)",
        ],
        to_access: ["change,2,daily,2026-10-08,2027-01-21"],
        to_delivery: ["change,1,daily,2026-10-08,2027-01-21,2027-01-04,2027-01-10"],
      )
  })
}

test "delivery is started the day after a hold or the day before, but not on its last day" {
  at_the_desk(() => {
    set_rows("billing", [
      "1,daily,2027-01-01,2027-01-31,2027-01-02,2027-01-07,active",
      "2,daily,2027-01-01,2027-01-31,2027-01-02,2027-01-06,active",
      "3,daily,2027-01-01,2027-01-31,2027-01-08,2027-01-12,active",
    ])
    set_rows("access", ["2,daily,2027-01-01,2027-01-31", "3,daily,2027-01-01,2027-01-31"])
    set_rows("delivery", [])
    held = "billing has daily 2027-01-01 to 2027-01-31, on hold"
    expect run()
      == finished(
        report: [
          "Corrections:",
          "  1 access: start ({held} 2027-01-02 to 2027-01-07; access has nothing)",
          "  2 delivery: start ({held} 2027-01-02 to 2027-01-06; delivery has nothing)",
          "  3 delivery: start ({held} 2027-01-08 to 2027-01-12; delivery has nothing)",
        ],
        to_access: ["start,1,daily,2027-01-01,2027-02-14"],
        to_delivery: [
          "start,2,daily,2027-01-01,2027-02-14,,",
          "start,3,daily,2027-01-01,2027-02-14,2027-01-08,2027-01-12",
        ],
      )
  })
}

test "a change drops a number's leading zeros, quotes its plan, and ends with the calendar" {
  at_the_desk(() => {
    set_settings(Settings { raw: [("plans", `{"digital": ["access"], "life, web": ["access"]}`)] })
    set_export("billing", "007,\"life, web\",2027-01-01,9999-12-25,,,active\r\n\r\nEND,1\r\n")
    set_rows("access", ["7,digital,2027-01-01,2027-01-31"])
    set_rows("delivery", [])
    expect run()
      == finished(
        report: [
          "Corrections:",
          "  7 access: change (billing has life, web 2027-01-01 to 9999-12-25; "
            + "access has {january})",
        ],
        to_access: [`change,7,"life, web",2027-01-01,9999-12-31`],
      )
  })
}
