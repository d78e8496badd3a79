// What the tests of this module's parts share.

const desk = Policy {
  today: 100,
  grace_days: 14,
  plans: Map.of_pairs([
    ("digital", [Service.access]),
    ("daily", [:access, :delivery]),
    ("sunday", [:access, :delivery]),
  ]),
}

fn row(plan: Str, first: Day, last: Day) -> Row {
  Row { subscriber: 1, plan, term: Span { first, last } }
}

fn Row.held(self, first: Day, last: Day) -> Row { Row { ..self, hold: Span { first, last } } }
fn Row.canceled(self) -> Row { Row { ..self, is_canceled: true } }
