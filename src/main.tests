// These tests run the real main on a simulated machine. The scripts in test/ use real processes.
import exec { Script }
import server/scenarios { CommandResult, run_command, write_file }

with scenarios

const desk_json = `
  {
    "grace_days": 14,
    "plans": {"digital": ["access"], "daily": ["access", "delivery"]},
    "exports": {"billing": "billing", "access": "access", "delivery": "delivery"}
  }
  `

const arguments = "desk --date 2027-01-07"

// Reader 1 has paid and gets nothing. Reader 2 has lapsed and gets everything.
const billing =
  "1,daily,2027-01-01,2027-01-31,,,active\n2,daily,2026-01-01,2026-11-30,,,active\nEND,2\n"

const access = "2,daily,2026-01-01,2027-12-31\nEND,1\n"
const delivery = "2,daily,2026-01-01,2027-12-31,,\nEND,1\n"

const starts =
  "  1 access: start (billing has daily 2027-01-01 to 2027-01-31; access has nothing)\n"
    + "  1 delivery: start (billing has daily 2027-01-01 to 2027-01-31; delivery has nothing)\n"

const stops = ["access", "delivery"]
  .map(service => {
    "  2 {service}: stop (billing has daily 2026-01-01 to 2026-11-30; "
      + "{service} has daily 2026-01-01 to 2027-12-31)\n"
  })
  .join("")

fn set_command(line: Str, script: Script) { Exec.register("/bin/sh", script, [line]) }
fn set_export(line: Str, text: Str) { set_command(line, Script { steps: [:stdout(text)] }) }

fn at_the_desk(scene: fn()) {
  scenarios.run(main, autostart: false, files: [("desk/desk.json", desk_json)], () => {
    set_export("billing", billing)
    set_export("access", access)
    set_export("delivery", delivery)
    scene()
  })
}

fn expect_nothing_sent(result: CommandResult, reason: Str) {
  stderr = "who-gets-the-paper: {reason}; no corrections were sent\n"
  expect result == CommandResult { exit_code: 3, stderr }
  expect Exec.calls.size == 3
}

test "the corrections are listed" {
  at_the_desk(() => {
    expect run_command(arguments) == CommandResult { stdout: "Corrections:\n{starts}{stops}" }
  })
}

test "an export that fails, even long after its closing count, prevents all corrections" {
  at_the_desk(() => {
    name = each("billing", "access", "delivery")
    set_command(name, Script { steps: [:stdout("END,0\n"), :sleep(1m)], code: 5 })
    expect_nothing_sent(run_command(arguments), "the {name} export failed: it ended with status 5")
  })
}

test "an export with no closing count prevents all corrections" {
  at_the_desk(() => {
    set_export("delivery", delivery.replace("END,1\n", ""))
    reason = "the delivery export, line 1: it ends without its closing count"
    expect_nothing_sent(run_command(arguments), reason)
  })
}

test "an export that goes out of order after the others have ended prevents all corrections" {
  at_the_desk(() => {
    set_export("access", "9,daily,2026-01-01,2027-12-31\n1,daily,2026-01-01,2027-12-31\nEND,2\n")
    expect_nothing_sent(
      run_command(arguments),
      "the access export, line 2: subscriber 1 comes after 9",
    )
  })
}

test "an export that outlasts the timeout prevents all corrections" {
  at_the_desk(() => {
    set_command("access", Script { steps: [:sleep(24h)], ignores_signals: true })
    expect_nothing_sent(
      run_command("{arguments} --timeout 1m"),
      "the access export failed: it timed out",
    )
  })
}

test "bad settings start no command" {
  at_the_desk(() => {
    (from, to) = each(
      ("14", "-1"),
      ("grace_days", "grace"),
      (`: "billing"`, `: " "`),
      (`["access"]`, `["web"]`),
    )
    write_file("desk/desk.json", desk_json.replace(from, to))
    expect run_command(arguments).exit_code == 2 and Exec.calls.is_empty()
  })
}
