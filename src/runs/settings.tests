// Settings that are refused, and settings that begin with a byte-order mark.
import server/scenarios { write_file }
import ../main {
  Settings, arguments, at_the_desk, dry_run_arguments, february, january, refused, run, set_export,
  set_rows, set_settings, year,
}
import ../model { Effects, finished }

with scenarios

const mark = "\u{feff}"

// The rest of the message is in the words of the library that reads the settings.
fn expect_refusal_to_name(name: Str, seen: Effects) {
  expect seen == Effects { exit_code: 2, messages: seen.messages, commands_started: 0 }
  expect seen.messages.contains(name)
}

test "bad settings start no command" {
  at_the_desk(() => {
    raw: List<(Text, Text?)> = each(
      [("grace_days", "-1")],
      [("grace_days", none), ("grace", "14")],
      [("exports", `{"billing": " ", "access": "access", "delivery": "delivery"}`)],
      [("plans", `{"digital": ["web"]}`)],
      [("renewals", `"yes"`)],
    )
    set_settings(Settings { raw })
    expect_refusal_to_name("desk.json", run())
  })
}

test "passes that aren't a list of names, or that name a plan, start no command" {
  at_the_desk(() => {
    passes: Text =
      each(`["staff", "digital"]`, `"staff"`, "null", `{}`, `["staff", 1]`, "[null]", `[""]`)
    set_settings(Settings { raw: [("passes", passes)] })
    expect_refusal_to_name("passes", run(each(arguments, dry_run_arguments)))
  })
}

test "settings that begin with a byte-order mark let a locked-out reader in" {
  at_the_desk(() => {
    write_file("desk/desk.json", mark + Settings {}.to_json())
    set_rows("billing", ["1,digital,2027-01-01,2027-01-31,,,active"])
    set_rows("access", [])
    set_rows("delivery", [])
    expect run()
      == finished(
        report: ["Corrections:", "  1 access: start (billing has {january}; access has nothing)"],
        to_access: ["start,1,digital,2027-01-01,2027-02-14"],
      )
  })
}

test "settings with a mark and CR LF keep their renewals and passes in a dry run" {
  at_the_desk(() => {
    settings = Settings { renewals: true, passes: ["staff"] }.to_json()
    write_file("desk/desk.json", mark + settings.replace("\n", "\r\n"))
    set_rows("billing", [
      "1,digital,2027-01-01,2027-01-31,,,active", "1,digital,2027-02-01,2027-02-28,,,active",
    ])
    set_rows("access", ["1,digital,2027-01-01,2027-01-31", "2,staff,{year}", "3,comp,{year}"])
    set_rows("delivery", [])
    expect run(dry_run_arguments) == finished(exit_code: 1, report: [
      "Corrections:",
      "  1 access: change (billing has {january}, then {february}; access has {january})",
      "For a person:",
      "  3 access: the desk has no plan called comp "
        + "(billing has nothing; access has comp 2027-01-01 to 2027-12-31)",
    ])
  })
}

test "the removal limit holds when the settings and all three exports begin with a mark" {
  at_the_desk(() => {
    write_file("desk/desk.json", mark + Settings { removal_limit: 0 }.to_json())
    set_export("billing", "{mark}1,daily,2027-01-01,2027-01-31,,,active\nEND,1\n")
    set_export(
      "access",
      "{mark}1,daily,2027-01-01,2027-01-31\n2,digital,2026-01-01,2027-12-31\nEND,2\n",
    )
    set_export("delivery", "{mark}END,0\n")
    expect run()
      == finished(
        exit_code: 1,
        report: [
          "Corrections:",
          "  1 delivery: start (billing has daily 2027-01-01 to 2027-01-31; delivery has nothing)",
          "Removals held for a person (1 found, limit 0):",
          "  2 access: stop (billing has nothing; access has digital 2026-01-01 to 2027-12-31)",
        ],
        to_delivery: ["start,1,daily,2027-01-01,2027-02-14,,"],
      )
  })
}

test "bad settings get the same message with or without a mark, and two marks are refused" {
  (settings, problem) = each(
    (`{"grace_days": -1}`, ":1: grace_days must be 0 to 4294967295"),
    ("{mark}\{\"grace_days\": -1}", ":1: grace_days must be 0 to 4294967295"),
    (
      mark + mark + Settings {}.to_json(),
      " must be JSON, but starts with a byte order mark (U+FEFF)",
    ),
  )
  at_the_desk(() => {
    write_file("desk/desk.json", settings)
    expect run() == refused("\"desk/desk.json\"{problem}")
  })
}
