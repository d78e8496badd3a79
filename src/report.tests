const daily = Row { subscriber: 7, plan: "daily", term: Span { first: 0, last: 30 } }

test "a conflict shows all that differs between its rows" {
  other = Row { ..daily, hold: Span { first: 1, last: 2 }, is_canceled: true }
  expect describe(:conflict(:billing, daily, other))
    == "7 billing: conflicting duplicates (daily 1970-01-01 to 1970-01-31; "
      + "daily 1970-01-01 to 1970-01-31, on hold 1970-01-02 to 1970-01-03, canceled)"
}

test "a plan's name can't clear the screen or forge a line" {
  plan = "x\u{1b}[2J\ry"
  compared = Comparison {
    subscriber: 7,
    service: :access,
    billed: [],
    current: Row { ..daily, plan },
  }

  expect describe(:doubt(compared, :unknown_plan(plan))).bytes.all(byte => byte >= ' ')
}
