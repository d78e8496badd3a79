// Settings that are refused, and settings that begin with a byte-order mark.
import server/scenarios { CommandResult, run_command, write_file }
import ../main {
  Settings, arguments, at_the_desk, dry_run_arguments, february, january, sent_to, set_export,
  set_rows, set_settings, year,
}

with scenarios

const mark = "\u{feff}"

test "bad settings start no command" {
  at_the_desk(() => {
    raw: List<(Text, Text?)> = each(
      [("grace_days", "-1")],
      [("grace_days", none), ("grace", "14")],
      [("exports", `{"billing": " ", "access": "access", "delivery": "delivery"}`)],
      [("plans", `{"digital": ["web"]}`)],
      [("renewals", `"yes"`)],
    )
    set_settings(Settings { raw })
    expect run_command(arguments).exit_code == 2 and Exec.calls.is_empty()
  })
}

test "passes that aren't a list of names, or that name a plan, start no command" {
  at_the_desk(() => {
    passes: Text =
      each(`["staff", "digital"]`, `"staff"`, "null", `{}`, `["staff", 1]`, "[null]", `[""]`)
    set_settings(Settings { raw: [("passes", passes)] })
    result = run_command(each(arguments, dry_run_arguments))
    expect result.exit_code == 2 and result.stdout == "" and Exec.calls.is_empty()
    expect result.stderr.contains("passes")
  })
}

test "settings that begin with a byte-order mark let a locked-out reader in" {
  at_the_desk(() => {
    write_file("desk/desk.json", mark + Settings {}.to_json())
    set_rows("billing", ["1,digital,2027-01-01,2027-01-31,,,active"])
    set_rows("access", [])
    set_rows("delivery", [])
    expect run_command(arguments) == CommandResult {
      stdout: "Corrections:\n  1 access: start (billing has {january}; access has nothing)\n",
      stderr: "who-gets-the-paper: sent 1 correction to access\n",
    }

    expect sent_to("update-access") == "start,1,digital,2027-01-01,2027-02-14\nEND,1\n"
  })
}

test "settings with a mark and CR LF keep their renewals and passes in a dry run" {
  at_the_desk(() => {
    settings = Settings { renewals: true, passes: ["staff"] }.to_json()
    write_file("desk/desk.json", mark + settings.replace("\n", "\r\n"))
    set_rows("billing", [
      "1,digital,2027-01-01,2027-01-31,,,active", "1,digital,2027-02-01,2027-02-28,,,active",
    ])
    set_rows("access", ["1,digital,2027-01-01,2027-01-31", "2,staff,{year}", "3,comp,{year}"])
    set_rows("delivery", [])
    expect run_command(dry_run_arguments) == CommandResult {
      exit_code: 1,
      stdout: "Corrections:\n"
        + "  1 access: change (billing has {january}, then {february}; access has {january})\n"
        + "For a person:\n"
        + "  3 access: the desk has no plan called comp "
        + "(billing has nothing; access has comp 2027-01-01 to 2027-12-31)\n",
    }
  })
}

test "the removal limit holds when the settings and all three exports begin with a mark" {
  at_the_desk(() => {
    write_file("desk/desk.json", mark + Settings { removal_limit: 0 }.to_json())
    set_export("billing", "{mark}1,daily,2027-01-01,2027-01-31,,,active\nEND,1\n")
    set_export(
      "access",
      "{mark}1,daily,2027-01-01,2027-01-31\n2,digital,2026-01-01,2027-12-31\nEND,2\n",
    )
    set_export("delivery", "{mark}END,0\n")
    result = run_command(arguments)
    expect result.exit_code == 1
    expect result.stdout.lines() == [
      "Corrections:",
      "  1 delivery: start (billing has daily 2027-01-01 to 2027-01-31; delivery has nothing)",
      "Removals held for a person (1 found, limit 0):",
      "  2 access: stop (billing has nothing; access has digital 2026-01-01 to 2027-12-31)",
    ]
    expect sent_to("update-access") is none
    expect sent_to("update-delivery") == "start,1,daily,2027-01-01,2027-02-14,,\nEND,1\n"
  })
}

test "bad settings get the same message with or without a mark, and two marks are refused" {
  (settings, problem) = each(
    (`{"grace_days": -1}`, ":1: grace_days must be 0 to 4294967295"),
    ("{mark}\{\"grace_days\": -1}", ":1: grace_days must be 0 to 4294967295"),
    (
      mark + mark + Settings {}.to_json(),
      " must be JSON, but starts with a byte order mark (U+FEFF)",
    ),
  )
  at_the_desk(() => {
    write_file("desk/desk.json", settings)
    stderr = "who-gets-the-paper: \"desk/desk.json\"{problem}\n"
    expect run_command(arguments) == CommandResult { exit_code: 2, stderr }
    expect Exec.calls.is_empty()
  })
}
