// Words a finding for the desk, on one line, with the rows that show it.
import printf
import ./findings { Comparison, Finding }
import ./policy { Doubt }
import ./rows { Row, Span, format_day }

fn describe_span(span: Span) -> Text { "{format_day(span.first)} to {format_day(span.last)}" }

fn describe_row(row: Row) -> Text {
  var text = "{row.plan} {describe_span(row.term)}"
  if row.hold is some(hold) { text.add(", on hold {describe_span(hold)}") }
  if row.is_canceled { text.add(", canceled") }
  text
}

fn describe_terms(billed: [Row]) -> Text {
  [first, ..] = billed else return "nothing"
  var text = describe_row(first)
  for row in billed[1..] { text.add(", then {describe_row(row)}") }
  text
}

fn describe_doubt(doubt: Doubt) -> Text {
  match doubt {
    :unknown_plan(plan) => "the desk has no plan called {plan}"
    :runs_before_term => "it's running before the paid term begins"
    :unclear_holds => "the vacation holds differ"
  }
}

fn with_evidence(compared: Comparison, verdict: Str) -> Text {
  billed = "billing has {describe_terms(compared.billed)}"
  current = "{compared.service} has {compared.current.map(describe_row) else "nothing"}"
  "{compared.subscriber} {compared.service}: {verdict} ({billed}; {current})"
}

pub fn describe(finding: Finding) -> Text {
  text = match finding {
    :correction(correction) => with_evidence(correction.compared, correction.action.name)
    :doubt(compared, doubt) => with_evidence(compared, describe_doubt(doubt))
    :conflict(system, first, second) => {
      both = "{describe_row(first)}; {describe_row(second)}"
      "{first.subscriber} {system}: conflicting duplicates ({both})"
    }
  }

  // A plan's name comes from an export, and mustn't control the terminal.
  printf.replace_control_chars(text)
}
