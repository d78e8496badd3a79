// What a system says about one subscriber, and how that's written as CSV cells.
import time

// Each system's rows have a different width, so exports that were mixed up are refused.
pub table System | columns: Int {
  billing        | 7
  access         | 4
  delivery       | 6
}

pub type Day = time.DayNumber

// A run of days, including both ends.
pub data Span { first: Day, last: Day } where first <= last

pub data Row {
  subscriber: u64,
  plan: Text,
  // In billing, the days that were paid for. Elsewhere, the days on which the service runs.
  term: Span,
  hold: Span? = none,         // Access has no vacation holds.
  is_canceled: Bool = false,  // Only billing has cancellations.
}

pub table BadRow | message: Str {
  columns        | "the row has the wrong number of columns"
  subscriber     | "the subscriber number isn't a whole number below 2^64"
  plan           | "the plan is empty"
  date           | "a date isn't a real day written as YYYY-MM-DD"
  backward       | "a last day comes before its first day"
  status         | "the status is neither active nor canceled"
}

pub fn Span.has(self, day: Day) -> Bool { @first <= day <= @last }

pub fn Span.overlaps(self, other: Span) -> Bool {
  claim result == (@has(other.first) or other.has(@first))

  max(@first, other.first) <= min(@last, other.last)
}

// Whether each term ends before any later one begins.
pub spec fn is_in_date_order(billed: [Row]) -> Bool {
  every later in 0..billed.size {
    every earlier in 0..later { billed[earlier].term.last < billed[later].term.first }
  }
}

pub fn format_day(day: Day) -> Text { "{time.Date.from_day_number(day)}" }

fn parse_day(cell: Str) -> Day {
  date = time.Date.parse(cell) else fail BadRow.date
  date.day_number()
}

fn parse_span(first_cell: Str, last_cell: Str) -> Span {
  first = parse_day(first_cell)
  last = parse_day(last_cell)
  if last < first { fail BadRow.backward }
  Span { first, last }
}

pub fn parse(system: System, cells: [Text]) -> Row {
  if cells.size != system.columns { fail BadRow.columns }
  subscriber = cells[0].to_u64() else fail BadRow.subscriber
  if cells[1].is_empty() { fail BadRow.plan }
  var row = Row { subscriber, plan: cells[1], term: parse_span(cells[2], cells[3]) }

  if system != :access and (cells[4] != "" or cells[5] != "") {
    row.hold = parse_span(cells[4], cells[5])
  }

  if system == :billing {
    row.is_canceled = match cells[6] {
      "active" => false
      "canceled" => true
      else => fail BadRow.status
    }
  }

  row
}

// Returns the cells that `system` would export for this row.
pub fn Row.cells(self, system: System) -> List<Text> {
  var cells: List<Text> = ["{@subscriber}", @plan, format_day(@term.first), format_day(@term.last)]
  if system != :access {
    cells.push(@hold.map(hold => format_day(hold.first)) else "")
    cells.push(@hold.map(hold => format_day(hold.last)) else "")
  }

  if system == :billing {
    cells.push(if @is_canceled { "canceled" } else { "active" })
  }

  cells
}
