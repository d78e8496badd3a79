import ./exports { BadExport }
import ./rows { Span }

// There are few numbers and plans, so that rows often repeat or conflict.
type SmallNumber = u64 where it <= 4
data Sample { system: System, number: SmallNumber, is_daily: Bool }

fn Sample.row(self) -> Row {
  plan = if @is_daily { "daily" } else { "sunday" }
  Row { subscriber: @number, plan, term: Span { first: 0, last: 1 } }
}

// Exports the samples in the order given, and walks them.
fn walk_all(samples: [Sample]) -> List<Subscriber> {
  var unread = Map<System, List<u8>>(), visited = List<Subscriber>()
  for system in System.all {
    own = samples.filter(sample => sample.system == system)
    lines = own.map(sample => sample.row().cells(system).join(",") + "\n")
    unread[system] = concat([lines.join(""), "END,{own.size}\n"])
  }

  each_subscriber(
    false,
    system => unread.swap_remove(system),
    subscriber => visited.push(subscriber),
  )
  visited
}

fn model_entry(samples: [Sample], system: System, number: u64) -> Entry {
  var distinct_rows = List<Row>()
  for sample in samples {
    if sample.system == system and sample.number == number {
      distinct_rows.push_unique(sample.row())
    }
  }

  match distinct_rows {
    [] => :absent
    [row] => :one(row)
    [first, second, ..] => :conflicting(first, second)
  }
}

test "the walk finds what a search of the whole exports finds" (unsorted: List<Sample>) {
  samples = unsorted.sorted_by(sample => sample.number)
  numbers = Set.of(samples.map(sample => sample.number))
  expect walk_all(samples) == numbers.map(number => Subscriber {
    number,
    billing: model_entry(samples, :billing, number),
    access: model_entry(samples, :access, number),
    delivery: model_entry(samples, :delivery, number),
  })
}

test "the walk fails exactly when an export is out of order" (samples: List<Sample>) {
  is_sorted = System.all.all(system => {
    samples.filter(sample => sample.system == system).map(sample => sample.number).is_sorted()
  })

  if is_sorted {
    _ = walk_all(samples)
  } else {
    expect walk_all(samples) fails BadExport { flaw: :out_of_order(_, _), .. }
  }
}
