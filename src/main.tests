// A desk on a simulated machine, where the tests in runs/ try the real main. The scripts in test/
// use real processes.
import exec { Script }
import json
import server/scenarios { run_command, write_file }
import ./model { Book, Effects, Newspaper }

with scenarios

pub const arguments = "desk --date 2027-01-07 --send"
pub const dry_run_arguments = "desk --date 2027-01-07 --dry-run"

// Reader 1 has paid and gets nothing. Reader 2 has lapsed and gets everything.
pub const billing =
  "1,daily,2027-01-01,2027-01-31,,,active\n2,daily,2026-01-01,2026-11-30,,,active\nEND,2\n"

pub const access = "2,daily,2026-01-01,2027-12-31\nEND,1\n"
pub const delivery = "2,daily,2026-01-01,2027-12-31,,\nEND,1\n"

// The report's lines for those two readers.
pub const starts: List<Text> = ["access", "delivery"].map(service => {
  "  1 {service}: start (billing has daily 2027-01-01 to 2027-01-31; {service} has nothing)"
})

pub const stops: List<Text> = ["access", "delivery"].map(service => {
  "  2 {service}: stop (billing has daily 2026-01-01 to 2026-11-30; "
    + "{service} has daily 2026-01-01 to 2027-12-31)"
})

// Terms as the report words them.
pub const december = "digital 2026-12-01 to 2026-12-31"
pub const january = "digital 2027-01-01 to 2027-01-31"
pub const february = "digital 2027-02-01 to 2027-02-28"

// All of 2027, as a row's two cells.
pub const year = "2027-01-01,2027-12-31"

// What desk.json has. A setting that's none is left out.
pub data Settings {
  removal_limit: Int = 2,
  renewals: Bool? = none,
  passes: List<Text>? = none,
  raw: List<(Text, Text?)> = [],  // Any setting's name and JSON, in place of the usual.
}

pub fn Settings.to_json(self) -> Text {
  var members = Map<Text, Text?>()
  members["grace_days"] = "14"
  members["removal_limit"] = "{@removal_limit}"
  members["renewals"] = @renewals.map(is_allowed => "{is_allowed}")
  members["passes"] = @passes.map(names => json.encode(names))
  members["plans"] =
    `{"digital": ["access"], "sunday": ["access", "delivery"], "daily": ["access", "delivery"]}`
  members["exports"] = `{"billing": "billing", "access": "access", "delivery": "delivery"}`
  members["updates"] = `{"access": "update-access", "delivery": "update-delivery"}`
  for (name, value) in @raw { members[name] = value }

  lines = members.filter_map((name, value) => value.map(text => "  \"{name}\": {text}"))
  "\{\n" + lines.join(",\n") + "\n}\n"
}

pub fn set_settings(settings: Settings) { write_file("desk/desk.json", settings.to_json()) }
pub fn set_command(line: Str, script: Script) { Exec.register("/bin/bash", script, [line]) }
pub fn set_export(line: Str, text: Str) { set_command(line, Script { steps: [:stdout(text)] }) }
pub fn set_rows(name: Str, rows: [Text]) { set_export(name, model.with_count(rows)) }

pub fn set_newspaper(paper: Newspaper, limit: Int) {
  write_file("desk/desk.json", paper.desk_json(limit))
  for book in Book.all { set_export(book.name, model.with_count(paper.rows(book))) }
}

pub fn at_the_desk(scene: fn()) {
  scenarios.run(main, autostart: false, files: [("desk/desk.json", Settings {}.to_json())], () => {
    set_export("billing", billing)
    set_export("access", access)
    set_export("delivery", delivery)
    for line in ["update-access", "update-delivery"] {
      set_command(line, Script { steps: [:read_to_end] })
    }

    scene()
  })
}

// Runs the program to its end. Compare the result with `finished`, `refused` or `nothing_sent`.
pub fn run(command_line: Str = arguments) -> Effects {
  first_call = Exec.calls.size
  result = run_command(command_line)
  Effects {
    exit_code: result.exit_code,
    report: result.stdout,
    messages: result.stderr,
    commands_started: Exec.calls.size - first_call,
    to_access: input_of("update-access", first_call),
    to_delivery: input_of("update-delivery", first_call),
  }
}

// Returns what was piped to this command, or none if it hasn't been run since that call.
fn input_of(line: Str, first_call: Size) -> Text? {
  offset = try Exec.calls[first_call..].find_where(words => words.has(line))
  Exec.stdin_of(first_call + offset)
}

// The effects of a run that isn't started.
pub fn refused(message: Str) -> Effects {
  Effects { exit_code: 2, messages: "who-gets-the-paper: {message}\n", commands_started: 0 }
}

// The effects of a run that a bad export stops.
pub fn nothing_sent(reason: Str) -> Effects {
  messages = "who-gets-the-paper: {reason}; no corrections were sent\n"
  Effects { exit_code: 3, messages, commands_started: 3 }
}
