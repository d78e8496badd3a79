fn parse_line(system: System, line: Str) -> Row {
  parse(system, line.split(',').map(cell => copy cell))
}

test "a billing row has a term, a hold and a status" {
  expect parse_line(:billing, "007,daily,1970-01-01,1970-01-31,1970-01-05,1970-01-05,canceled")
    == Row {
      subscriber: 7,
      plan: "daily",
      term: Span { first: 0, last: 30 },
      hold: Span { first: 4, last: 4 },
      is_canceled: true,
    }
}

test "a damaged row is refused" {
  expect parse_line(:delivery, "7,daily,2027-01-01,2027-01-31") fails BadRow.columns
  number = each("", "-7", "7a", "18446744073709551616")
  expect parse_line(:access, "{number},daily,2027-01-01,2027-01-31") fails BadRow.subscriber
  expect parse_line(:access, "7,,2027-01-01,2027-01-31") fails BadRow.plan
  expect parse_line(:access, "7,daily,2027-01-01,2027-02-29") fails BadRow.date
  expect parse_line(:access, "7,daily,2027-01-02,2027-01-01") fails BadRow.backward
  expect parse_line(:delivery, "7,daily,2027-01-01,2027-01-31,2027-01-05,") fails BadRow.date
  expect parse_line(:billing, "7,daily,2027-01-01,2027-01-31,,,paused") fails BadRow.status
}

test "a row reads back as it was written" (system: System, any_row: Row) {
  row = Row {
    ..any_row,
    plan: "plan {any_row.plan}",
    hold: if system == :access { none } else { any_row.hold },
    is_canceled: system == :billing and any_row.is_canceled,
  }

  expect parse(system, row.cells(system)) == row
}
