import ./rows { Span }

const rules = Policy {
  today: 5,
  grace_days: 0,
  plans: Map.of_pairs([("daily", [Service.access, :delivery])]),
}

const daily = Row { subscriber: 1, plan: "daily", term: Span { first: 0, last: 9 } }
const staff = Row { ..daily, plan: "staff" }

test "each service is compared with billing on its own" {
  subscriber = Subscriber {
    number: 1,
    billing: :one(daily),
    access: :absent,
    delivery: :one(staff),
  }

  access = Comparison { subscriber: 1, service: :access, billed: [daily], current: none }
  expect of(subscriber, rules) == [
    :correction(Correction { compared: access, action: :start, row: daily }),
    :doubt(Comparison { ..access, service: :delivery, current: staff }, :unknown_plan("staff")),
  ]
}

test "a conflict in any system is all that's found for its subscriber" {
  conflict = Entry.conflicting(daily, staff)
  system = each(System.all)
  subscriber = Subscriber {
    number: 1,
    billing: if system == :billing { conflict } else { :one(daily) },
    access: if system == :access { conflict } else { :absent },
    delivery: if system == :delivery { conflict } else { :absent },
  }

  passes: List<Text> = each([], ["staff"])
  expect of(subscriber, Policy { ..rules, passes }) == [:conflict(system, daily, staff)]
}
