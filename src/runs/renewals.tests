// Readers with many terms, at a desk that allows renewals.
import server/scenarios
import ../main {
  Settings, at_the_desk, december, dry_run_arguments, february, january, run, set_rows,
  set_settings,
}
import ../model { finished }

with scenarios

test "an early renewal is followed if the desk allows renewals, and is a conflict otherwise" {
  renewals: Bool? = each(true, false, none)
  at_the_desk(() => {
    set_settings(Settings { renewals })
    set_rows("billing", [
      "1,digital,2027-01-01,2027-01-31,,,active", "1,digital,2027-02-01,2027-02-28,,,active",
    ])
    set_rows("access", ["1,digital,2027-01-01,2027-01-31"])
    set_rows("delivery", [])
    if renewals == true {
      expect run()
        == finished(
          report: [
            "Corrections:",
            "  1 access: change (billing has {january}, then {february}; access has {january})",
          ],
          to_access: ["change,1,digital,2027-01-01,2027-03-14"],
        )
    } else {
      expect run() == finished(exit_code: 1, report: [
        "For a person:",
        "  1 billing: conflicting duplicates ({january}; {february})",
      ])
    }
  })
}

test "terms may come in any order, and identical rows count as one" {
  at_the_desk(() => {
    set_settings(Settings { renewals: true })
    set_rows("billing", [
      "2,digital,2027-02-01,2027-02-28,,,canceled",
      "2,digital,2026-12-01,2026-12-31,,,active",
      "2,digital,2027-01-01,2027-01-31,,,active",
      "2,digital,2026-12-01,2026-12-31,,,active",
      "3,digital,2027-01-01,2027-01-31,,,active",
      "3,digital,2027-02-01,2027-02-28,,,active",
    ])
    set_rows("access", ["3,digital,2027-01-01,2027-02-28"])
    set_rows("delivery", [])
    expect run()
      == finished(
        report: [
          "Corrections:",
          "  2 access: start (billing has {january}, then {february}, canceled; access has nothing)",
        ],
        to_access: ["start,2,digital,2027-01-01,2027-02-28"],
      )
  })
}

test "with renewals, billing rows conflict if they share a day, and access rows if they differ" {
  at_the_desk(() => {
    set_settings(Settings { renewals: true })
    set_rows("billing", [
      "1,digital,2027-01-01,2027-01-31,,,active",
      "1,digital,2026-12-01,2026-12-31,,,active",
      "1,digital,2026-10-01,2026-10-31,,,active",
      "1,digital,2026-10-31,2026-12-01,,,active",
      "2,digital,2027-01-01,2027-01-31,,,active",
      "2,digital,2027-01-01,2027-01-31,,,canceled",
      "3,digital,2027-01-01,2027-01-31,,,active",
      "3,digital,2027-02-01,2027-02-28,,,active",
    ])
    set_rows("access", ["3,digital,2027-01-01,2027-01-31", "3,digital,2027-02-01,2027-02-28"])
    set_rows("delivery", [])
    expect run() == finished(exit_code: 1, report: [
      "For a person:",
      "  1 billing: conflicting duplicates ({december}; digital 2026-10-31 to 2026-12-01)",
      "  2 billing: conflicting duplicates ({january}; {january}, canceled)",
      "  3 access: conflicting duplicates ({january}; {february})",
    ])
  })
}

test "a start runs across a gap between terms only if grace fills it" {
  at_the_desk(() => {
    set_settings(Settings { renewals: true })
    set_rows("billing", [
      "1,digital,2026-12-01,2026-12-31,,,active",
      "1,digital,2027-01-15,2027-02-14,,,active",
      "2,digital,2026-12-01,2026-12-31,,,active",
      "2,digital,2027-01-16,2027-02-15,,,active",
      "3,digital,2026-12-11,2027-01-10,,,canceled",
      "3,digital,2027-01-12,2027-02-11,,,active",
    ])
    set_rows("access", [])
    set_rows("delivery", [])
    expect run()
      == finished(
        report: [
          "Corrections:",
          "  1 access: start (billing has {december}, then digital 2027-01-15 to 2027-02-14; "
            + "access has nothing)",
          "  2 access: start (billing has {december}, then digital 2027-01-16 to 2027-02-15; "
            + "access has nothing)",
          "  3 access: start (billing has digital 2026-12-11 to 2027-01-10, canceled, "
            + "then digital 2027-01-12 to 2027-02-11; access has nothing)",
        ],
        to_access: [
          "start,1,digital,2026-12-01,2027-02-28",
          "start,2,digital,2026-12-01,2027-01-14",
          "start,3,digital,2026-12-11,2027-01-10",
        ],
      )
  })
}

test "each service follows its own stretch through a change of plan" {
  at_the_desk(() => {
    set_settings(Settings { renewals: true })
    set_rows("billing", [
      "1,daily,2027-01-01,2027-01-31,,,active",
      "1,digital,2027-02-05,2027-03-04,,,active",
      "2,daily,2026-12-07,2027-01-06,,,active",
      "2,digital,2027-01-07,2027-02-06,,,active",
      "3,daily,2026-12-08,2027-01-07,,,active",
      "3,sunday,2027-01-08,2027-02-07,,,active",
      "4,daily,2026-12-07,2027-01-06,,,active",
      "4,sunday,2027-01-07,2027-02-06,,,active",
    ])
    set_rows("access", [
      "1,daily,2027-01-01,2027-03-04",
      "2,digital,2026-12-07,2027-02-06",
      "3,daily,2026-12-08,2027-02-07",
      "4,sunday,2026-12-07,2027-02-06",
    ])
    set_rows("delivery", [
      "2,daily,2026-12-07,2027-01-20,,",
      "3,daily,2026-12-08,2027-01-07,,",
      "4,daily,2026-12-07,2027-02-20,,",
    ])
    expect run()
      == finished(
        report: [
          "Corrections:",
          "  1 delivery: start (billing has daily 2027-01-01 to 2027-01-31, "
            + "then digital 2027-02-05 to 2027-03-04; delivery has nothing)",
          "  2 delivery: stop (billing has digital 2027-01-07 to 2027-02-06; "
            + "delivery has daily 2026-12-07 to 2027-01-20)",
          "  3 delivery: change (billing has daily 2026-12-08 to 2027-01-07, "
            + "then sunday 2027-01-08 to 2027-02-07; delivery has daily 2026-12-08 to 2027-01-07)",
          "  4 delivery: change (billing has sunday 2027-01-07 to 2027-02-06; "
            + "delivery has daily 2026-12-07 to 2027-02-20)",
        ],
        to_delivery: [
          "start,1,daily,2027-01-01,2027-02-04,,",
          "stop,2,daily,2026-12-07,2027-01-20,,",
          "change,3,daily,2026-12-08,2027-02-21,,",
          "change,4,sunday,2026-12-07,2027-02-20,,",
        ],
      )
  })
}

test "delivery gets the holds of all terms as one, or else goes to a person" {
  at_the_desk(() => {
    set_settings(Settings { renewals: true })
    set_rows("billing", [
      "1,daily,2027-01-01,2027-01-31,2027-01-25,2027-01-31,active",
      "1,daily,2027-02-01,2027-02-28,2027-02-01,2027-02-05,active",
      "2,daily,2026-12-01,2026-12-31,2026-12-28,2027-01-10,active",
      "2,daily,2027-01-01,2027-01-31,,,active",
      "3,daily,2027-01-01,2027-01-31,2027-01-25,2027-01-31,active",
      "3,daily,2027-02-01,2027-02-28,2027-02-02,2027-02-05,active",
      "4,daily,2026-12-01,2026-12-31,2026-12-28,2027-01-06,active",
      "4,daily,2027-01-01,2027-01-31,2027-01-20,2027-01-22,active",
    ])
    set_rows("access", [
      "1,daily,2027-01-01,2027-02-28",
      "2,daily,2026-12-01,2027-01-31",
      "3,daily,2027-01-01,2027-01-31",
      "4,daily,2026-12-01,2027-01-31",
    ])
    set_rows("delivery", [
      "1,daily,2027-01-01,2027-01-31,,",
      "2,daily,2026-12-01,2027-01-31,,",
      "3,daily,2027-01-01,2027-01-31,,",
    ])
    expect run()
      == finished(
        exit_code: 1,
        report: [
          "Corrections:",
          "  1 delivery: change "
            + "(billing has daily 2027-01-01 to 2027-01-31, on hold 2027-01-25 to 2027-01-31, "
            + "then daily 2027-02-01 to 2027-02-28, on hold 2027-02-01 to 2027-02-05; "
            + "delivery has daily 2027-01-01 to 2027-01-31)",
          "  2 delivery: change "
            + "(billing has daily 2026-12-01 to 2026-12-31, on hold 2026-12-28 to 2027-01-10, "
            + "then daily 2027-01-01 to 2027-01-31; delivery has daily 2026-12-01 to 2027-01-31)",
          "  3 access: change "
            + "(billing has daily 2027-01-01 to 2027-01-31, on hold 2027-01-25 to 2027-01-31, "
            + "then daily 2027-02-01 to 2027-02-28, on hold 2027-02-02 to 2027-02-05; "
            + "access has daily 2027-01-01 to 2027-01-31)",
          "  4 delivery: start "
            + "(billing has daily 2027-01-01 to 2027-01-31, on hold 2027-01-20 to 2027-01-22; "
            + "delivery has nothing)",
          "For a person:",
          "  3 delivery: the vacation holds differ "
            + "(billing has daily 2027-01-01 to 2027-01-31, on hold 2027-01-25 to 2027-01-31, "
            + "then daily 2027-02-01 to 2027-02-28, on hold 2027-02-02 to 2027-02-05; "
            + "delivery has daily 2027-01-01 to 2027-01-31)",
        ],
        to_access: ["change,3,daily,2027-01-01,2027-03-14"],
        to_delivery: [
          "change,1,daily,2027-01-01,2027-03-14,2027-01-25,2027-02-05",
          "change,2,daily,2026-12-01,2027-02-14,2026-12-28,2027-01-10",
          "start,4,daily,2027-01-01,2027-02-14,2027-01-20,2027-01-22",
        ],
      )
  })
}

test "a term to come sends an early service, or its own unlisted plan, to a person" {
  at_the_desk(() => {
    set_settings(Settings { renewals: true })
    set_rows("billing", [
      "1,digital,2027-01-01,2027-01-31,,,active",
      "1,daily,2027-02-01,2027-02-28,,,active",
      "2,digital,2026-11-01,2026-11-30,,,active",
      "2,digital,2027-02-01,2027-02-28,,,active",
      "3,gift,2027-03-01,2027-03-31,,,active",
      "3,student,2027-02-01,2027-02-28,,,active",
      "3,digital,2027-01-01,2027-01-31,,,active",
      "4,trial,2026-12-01,2026-12-31,,,active",
      "4,digital,2027-01-01,2027-01-31,,,active",
    ])
    set_rows("access", [
      "1,digital,2027-01-01,2027-02-28",
      "2,digital,2026-11-01,2027-02-28",
    ])
    set_rows("delivery", ["1,daily,2027-01-05,2027-02-28,,"])
    expect run(dry_run_arguments) == finished(exit_code: 1, report: [
      "Corrections:",
      "  4 access: start (billing has {january}; access has nothing)",
      "For a person:",
      "  1 delivery: it's running before the paid term begins (billing has {january}, "
        + "then daily 2027-02-01 to 2027-02-28; delivery has daily 2027-01-05 to 2027-02-28)",
      "  2 access: it's running before the paid term begins (billing has {february}; "
        + "access has digital 2026-11-01 to 2027-02-28)",
      "  3 access: the desk has no plan called student (billing has {january}, "
        + "then student 2027-02-01 to 2027-02-28, then gift 2027-03-01 to 2027-03-31; "
        + "access has nothing)",
      "  3 delivery: the desk has no plan called student (billing has {january}, "
        + "then student 2027-02-01 to 2027-02-28, then gift 2027-03-01 to 2027-03-31; "
        + "delivery has nothing)",
    ])
  })
}
