// Which cases about the desk's passes are listed.
import server/scenarios
import ../main { Settings, at_the_desk, january, run, set_rows, set_settings, year }
import ../model { finished }

with scenarios

const with_passes = Settings { renewals: false, passes: ["staff", "library"] }
const staff_case = "the desk has no plan called staff"

// Returns the report's line for a year on an unlisted plan, with no billing row.
fn unbilled(number: Int, service: Str, plan: Str) -> Text {
  "  {number} {service}: the desk has no plan called {plan} "
    + "(billing has nothing; {service} has {plan} 2027-01-01 to 2027-12-31)"
}

test "a pass in a service's own row is left out, but only if the desk names it" {
  passes: List<Text>? = each(["staff", "library"], [], none)
  at_the_desk(() => {
    set_settings(Settings { passes })
    set_rows("billing", [])
    set_rows("access", ["1,staff,{year}"])
    set_rows("delivery", ["1,staff,{year},,"])
    listed = finished(exit_code: 1, report: [
      "For a person:",
      unbilled(1, "access", "staff"),
      unbilled(1, "delivery", "staff"),
    ])
    expect run() == if passes is none | some([]) { listed } else { finished() }
  })
}

test "a pass in billing is left out too, and may be named twice" {
  at_the_desk(() => {
    set_settings(Settings { passes: ["library", "staff", "library"] })
    set_rows("billing", ["1,library,{year},,,active", "2,digital,2027-01-01,2027-01-31,,,active"])
    set_rows("access", ["1,library,{year}"])
    set_rows("delivery", [])
    expect run()
      == finished(
        report: ["Corrections:", "  2 access: start (billing has {january}; access has nothing)"],
        to_access: ["start,2,digital,2027-01-01,2027-02-14"],
      )
  })
}

test "only a pass's exact name is left out" {
  at_the_desk(() => {
    set_settings(with_passes)
    set_rows("billing", [])
    set_rows("access", ["1,staff,{year}", "2,Staff,{year}", "3,comp,{year}"])
    set_rows("delivery", [])
    expect run() == finished(exit_code: 1, report: [
      "For a person:",
      unbilled(2, "access", "Staff"),
      unbilled(3, "access", "comp"),
    ])
  })
}

test "a pass that's left out isn't stopped, and doesn't count toward the limit" {
  at_the_desk(() => {
    set_settings(Settings { ..with_passes, removal_limit: 1 })
    set_rows("billing", ["1,digital,2026-01-01,2026-11-30,,,active"])
    set_rows("access", ["1,staff,{year}", "2,digital,{year}", "3,library,{year}"])
    set_rows("delivery", [])
    expect run()
      == finished(
        report: [
          "Corrections:",
          "  2 access: stop (billing has nothing; access has digital 2027-01-01 to 2027-12-31)",
        ],
        to_access: ["stop,2,digital,{year}"],
      )
  })
}

test "with renewals, a pass that's renewed or still to come is left out" {
  at_the_desk(() => {
    set_settings(Settings { ..with_passes, renewals: true })
    set_rows("billing", [
      "1,library,2028-01-01,2028-12-31,,,active",
      "1,library,{year},,,active",
      "2,staff,2027-02-01,2027-12-31,,,active",
    ])
    set_rows("access", ["1,library,{year}"])
    set_rows("delivery", ["1,library,{year},,"])
    expect run() == finished()
  })
}

test "a paying reader's pass is listed only if they're locked out, or are about to be" {
  at_the_desk(() => {
    set_settings(Settings { ..with_passes, renewals: true })
    set_rows("billing", [
      "1,digital,2027-01-01,2027-01-31,,,active",
      "2,digital,2027-01-01,2027-01-31,,,active",
      "2,staff,2027-02-01,2027-12-31,,,active",
      "3,digital,2027-01-01,2027-01-31,,,active",
      "4,digital,2027-01-01,2027-01-31,,,active",
    ])
    set_rows("access", [
      "1,staff,2027-02-01,2027-12-31",
      "3,library,2026-01-08,2027-01-07",
      "4,staff,{year}",
    ])
    set_rows("delivery", [])
    expect run() == finished(exit_code: 1, report: [
      "For a person:",
      "  1 access: the desk has no plan called staff (billing has {january}; "
        + "access has staff 2027-02-01 to 2027-12-31)",
      "  2 access: the desk has no plan called staff (billing has {january}, "
        + "then staff 2027-02-01 to 2027-12-31; access has nothing)",
      "  3 access: the desk has no plan called library (billing has {january}; "
        + "access has library 2026-01-08 to 2027-01-07)",
    ])
  })
}

test "a pass to come doesn't hide a wrong plan, or a hold that delivery lacks" {
  at_the_desk(() => {
    set_settings(Settings { ..with_passes, renewals: true })
    set_rows("billing", [
      "1,daily,2027-01-01,2027-01-31,,,active",
      "1,staff,2027-02-01,2027-12-31,,,active",
      "2,daily,2027-01-01,2027-01-31,2027-01-05,2027-01-20,active",
      "2,staff,2027-02-01,2027-12-31,,,active",
      "3,daily,2027-01-01,2027-01-31,,,active",
      "3,staff,2027-02-01,2027-12-31,,,active",
    ])
    set_rows("access", [1, 2, 3].map(number => "{number},daily,2027-01-01,2027-01-31"))
    set_rows("delivery", [
      "1,sunday,2027-01-01,2027-01-31,,",
      "2,daily,2027-01-01,2027-01-31,,",
      "3,daily,2027-01-01,2027-01-31,,",
    ])
    daily = "daily 2027-01-01 to 2027-01-31"
    staff = "staff 2027-02-01 to 2027-12-31"
    expect run() == finished(exit_code: 1, report: [
      "For a person:",
      "  1 delivery: {staff_case} (billing has {daily}, then {staff}; "
        + "delivery has sunday 2027-01-01 to 2027-01-31)",
      "  2 delivery: {staff_case} (billing has {daily}, on hold 2027-01-05 to 2027-01-20, "
        + "then {staff}; delivery has {daily})",
    ])
  })
}

test "a pass to come doesn't hide a service that's running and isn't owed" {
  at_the_desk(() => {
    set_settings(Settings { ..with_passes, renewals: true })
    set_rows("billing", [
      "1,daily,2025-01-01,2025-06-30,,,canceled",
      "1,staff,2028-01-01,2028-12-31,,,active",
      "2,digital,2027-01-01,2027-01-31,,,active",
      "2,staff,2027-02-01,2027-12-31,,,active",
    ])
    set_rows("access", ["1,daily,2025-01-01,9999-12-31", "2,digital,2027-01-01,2027-01-31"])
    set_rows("delivery", ["1,daily,2025-01-01,9999-12-31,,", "2,daily,2027-01-01,2027-01-31,,"])
    staff = "staff 2028-01-01 to 2028-12-31"
    endless = "daily 2025-01-01 to 9999-12-31"
    expect run() == finished(exit_code: 1, report: [
      "For a person:",
      "  1 access: {staff_case} (billing has {staff}; access has {endless})",
      "  1 delivery: {staff_case} (billing has {staff}; delivery has {endless})",
      "  2 delivery: {staff_case} (billing has {january}, then staff 2027-02-01 to 2027-12-31; "
        + "delivery has daily 2027-01-01 to 2027-01-31)",
    ])
  })
}

test "delivery on a pass is listed if it lacks a day of billing's hold, today or later" {
  at_the_desk(() => {
    set_settings(with_passes)
    set_rows("billing", [
      "1,staff,{year},2027-01-05,2027-01-07,active",
      "2,staff,{year},2027-02-01,2027-02-10,active",
      "3,staff,{year},2027-01-02,2027-01-06,active",
      "4,staff,{year},2027-01-05,2027-01-20,active",
    ])
    set_rows("access", [])
    set_rows("delivery", [
      "1,staff,{year},,",
      "2,staff,{year},2027-02-01,2027-02-09",
      "3,staff,{year},,",
    ])
    staff = "staff 2027-01-01 to 2027-12-31"
    expect run() == finished(exit_code: 1, report: [
      "For a person:",
      "  1 delivery: {staff_case} (billing has {staff}, on hold 2027-01-05 to 2027-01-07; "
        + "delivery has {staff})",
      "  2 delivery: {staff_case} (billing has {staff}, on hold 2027-02-01 to 2027-02-10; "
        + "delivery has {staff}, on hold 2027-02-01 to 2027-02-09)",
    ])
  })
}

test "a pass is left out if the service is right, isn't running, or is on a pass today" {
  at_the_desk(() => {
    set_settings(Settings { ..with_passes, renewals: true })
    set_rows("billing", [
      "1,daily,2027-01-01,2027-01-31,2027-01-05,2027-01-20,active",
      "1,staff,2027-02-01,2027-12-31,,,active",
      "2,staff,{year},,,active",
      "3,staff,2026-01-01,2026-12-31,,,active",
      "4,daily,2027-01-01,2027-01-31,,,active",
      "5,staff,2027-02-01,2027-12-31,,,active",
    ])
    set_rows("access", [
      "1,daily,2027-01-01,2027-01-31",
      "2,daily,{year}",
      "3,digital,{year}",
      "4,staff,{year}",
      "5,daily,2027-02-01,2027-12-31",
    ])
    set_rows("delivery", [
      "1,daily,2027-01-01,2027-01-31,2027-01-07,2027-01-20",
      "2,sunday,{year},,",
      "4,staff,{year},,",
    ])
    expect run() == finished()
  })
}
