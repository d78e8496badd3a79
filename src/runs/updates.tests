// When the updates are run, and what happens if one fails.
import exec { Script }
import server/scenarios
import ../main { at_the_desk, billing, delivery, run, set_command, set_export, starts, stops }
import ../model { Effects, finished }

with scenarios

fn access_failure(reason: Str) -> Text {
  "who-gets-the-paper: the access update failed: {reason}; "
    + "access may have applied some, all or none of its corrections\n"
}

test "no update is run if there's nothing to correct" {
  at_the_desk(() => { expect run("desk --date 2030-01-01 --send") == finished() })
}

test "a failed update is reported, and the other system still gets its corrections" {
  at_the_desk(() => {
    (code, reason) = each((9, "it ended with status 9"), (0, "it didn't read all of its input"))
    set_command("update-access", Script { code })
    seen = run()
    expect seen == Effects {
      exit_code: 4,
      report: model.as_lines(["Corrections:"] + starts + stops),
      messages: access_failure(reason) + "who-gets-the-paper: sent 2 corrections to delivery\n",
      commands_started: 5,
      to_access: seen.to_access,  // It ends without reading, so any part may have been written.
      to_delivery: model.with_count([
        "start,1,daily,2027-01-01,2027-02-14,,",
        "stop,2,daily,2026-01-01,2027-12-31,,",
      ]),
    }
  })
}

test "cases for a person are listed even if an update fails, and they get no correction" {
  at_the_desk(() => {
    set_export("access", "2,daily,2026-01-01,2027-12-31\n2,digital,2026-01-01,2027-12-31\nEND,2\n")
    set_export("delivery", "1,staff,2026-01-01,2027-12-31,,\n" + delivery.replace("END,1", "END,2"))
    set_command("update-access", Script { steps: [:read_to_end], code: 1 })
    expect run() == Effects {
      exit_code: 4,
      report: model.as_lines([
        "Corrections:",
        starts[0],
        "For a person:",
        "  1 delivery: the desk has no plan called staff (billing has daily 2027-01-01 to "
          + "2027-01-31; delivery has staff 2026-01-01 to 2027-12-31)",
        "  2 access: conflicting duplicates (daily 2026-01-01 to 2027-12-31; "
          + "digital 2026-01-01 to 2027-12-31)",
      ]),
      messages: access_failure("it ended with status 1"),
      commands_started: 4,
      to_access: "start,1,daily,2027-01-01,2027-02-14\nEND,1\n",
    }
  })
}

test "whatever fails, an update gets only right corrections, and a closing count only after all of them" {
  at_the_desk(() => {
    // Reader 2 has paid here, but a billing export that was cut short would leave them out.
    set_export("billing", billing.replace("2026-11-30", "2027-11-30"))
    seen = simulate(() => run())
    for (sent, whole) in [
      (seen.to_access, "start,1,daily,2027-01-01,2027-02-14\nEND,1\n"),
      (seen.to_delivery, "start,1,daily,2027-01-01,2027-02-14,,\nEND,1\n"),
    ] {
      expect whole.starts_with(sent else "")
      if seen.exit_code == 0 { expect sent == whole }
      if seen.exit_code is 2 | 3 { expect sent is none }
    }
  })
}
