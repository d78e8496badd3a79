// When the updates are run, and what happens if one fails.
import exec { Script }
import server/scenarios { CommandResult, run_command }
import ../main { arguments, at_the_desk, billing, delivery, sent_to, set_command, set_export }

with scenarios

test "no update is run if there's nothing to correct" {
  at_the_desk(() => {
    expect run_command("desk --date 2030-01-01 --send") == CommandResult {} and Exec.calls.size == 3
  })
}

test "a failed update is reported, and the other system still gets its corrections" {
  at_the_desk(() => {
    (code, reason) = each((9, "it ended with status 9"), (0, "it didn't read all of its input"))
    set_command("update-access", Script { code })
    result = run_command(arguments)
    expect result.exit_code == 4 and result.stderr.contains("the access update failed: {reason};")
    expect result.stderr.ends_with("sent 2 corrections to delivery\n")
  })
}

test "cases for a person are listed even if an update fails, and they get no correction" {
  at_the_desk(() => {
    set_export("access", "2,daily,2026-01-01,2027-12-31\n2,digital,2026-01-01,2027-12-31\nEND,2\n")
    set_export("delivery", "1,staff,2026-01-01,2027-12-31,,\n" + delivery.replace("END,1", "END,2"))
    set_command("update-access", Script { steps: [:read_to_end], code: 1 })
    result = run_command(arguments)
    expect result.exit_code == 4
    expect result.stdout.lines()[2..] == [
      "For a person:",
      "  1 delivery: the desk has no plan called staff (billing has daily 2027-01-01 to "
        + "2027-01-31; delivery has staff 2026-01-01 to 2027-12-31)",
      "  2 access: conflicting duplicates (daily 2026-01-01 to 2027-12-31; "
        + "digital 2026-01-01 to 2027-12-31)",
    ]
    expect sent_to("update-access") == "start,1,daily,2027-01-01,2027-02-14\nEND,1\n"
    expect sent_to("update-delivery") is none
  })
}

test "whatever fails, an update gets only right corrections, and a closing count only after all of them" {
  at_the_desk(() => {
    // Reader 2 has paid here, but a billing export that was cut short would leave them out.
    set_export("billing", billing.replace("2026-11-30", "2027-11-30"))
    result = simulate(() => run_command(arguments))
    for (line, whole) in [
      ("update-access", "start,1,daily,2027-01-01,2027-02-14\nEND,1\n"),
      ("update-delivery", "start,1,daily,2027-01-01,2027-02-14,,\nEND,1\n"),
    ] {
      sent = sent_to(line)
      expect whole.starts_with(sent else "")
      if result.exit_code == 0 { expect sent == whole }
      if result.exit_code is 2 | 3 { expect sent is none }
    }
  })
}
