// A plain version of the whole run, written from README.md and NOTES.md. It holds every row in
// memory and goes day by day. It uses none of the program's code, so that a slip can't be in both.

// Days are counted from today, 2027-01-07. There are few, so that ranges often just meet or miss.
pub type Offset = Int where -3 <= it <= 3
pub type Grace = Int where 0 <= it <= 2
const remaining_days: List<Int> = [0, 1, 2, 3, 4, 5]
const all_days: List<Int> = [-3, -2, -1] + remaining_days

pub table Book | has_holds: Bool {
  billing      | true
  access       | false
  delivery     | true
}

// The desk lists all of these but staff and gift, and may name staff as a pass. One has a name that
// CSV has to quote.
pub table Plan | title: Str   | cell: Str {
  daily        | "daily"      | "daily"
  sunday       | `sun, "big"` | `"sun, ""big"""`
  digital      | "digital"    | "digital"
  staff        | "staff"      | "staff"
  gift         | "gift"       | "gift"
}

const plans_json =
  `{"daily": ["access", "delivery"], "sun, \"big\"": ["delivery"], "digital": ["access"]}`

fn Plan.is_unlisted(self) -> Bool { self is :staff | :gift }

fn Plan.includes(self, service: Book) -> Bool {
  self == :daily or self == if service == :access { Plan.digital } else { :sunday }
}

pub data DrawnRow { plan: Plan, term: (Offset, Offset), hold: (Offset, Offset)?, is_canceled: Bool }

// `again` exports a book's row twice, and `extra` adds a row that may conflict with it.
// `other_terms` are more billing rows.
pub data Reader {
  billing: DrawnRow?,
  access: DrawnRow?,
  delivery: DrawnRow?,
  again: Book?,
  extra: (Book, DrawnRow)?,
  other_terms: List<DrawnRow> = [],
}

data Days { first: Int, last: Int }
data Line { plan: Plan, term: Days, hold: Days?, is_canceled: Bool = false }

fn between(ends: (Offset, Offset)) -> Days {
  Days { first: min(ends.0, ends.1), last: max(ends.0, ends.1) }
}

fn Days.has(self, day: Int) -> Bool { @first <= day <= @last }

fn Days.join(self, separator: Str) -> Text {
  [@first, @last].map(day => "2027-01-{(7 + day).zero_pad(2)}").join(separator)
}

fn Reader.lines(self, book: Book) -> List<Line> {
  var drawn = List<DrawnRow>()
  if [@billing, @access, @delivery][Int(book)] is some(row) {
    drawn.grow_by(if @again == book { 2 } else { 1 }, row)
  }

  if book == :billing { drawn.extend(@other_terms) }
  if @extra is some((target, row)) and target == book { drawn.push(row) }
  drawn.map(row => Line {
    plan: row.plan,
    term: between(row.term),
    hold: if book.has_holds { row.hold.map(between) } else { none },
    is_canceled: book == :billing and row.is_canceled,
  })
}

fn Line.csv(self, number: Int, book: Book) -> Text {
  var text = "{number},{@plan.cell},{@term.join(",")}"
  if book.has_holds { text.add(",{@hold.map(days => days.join(",")) else ","}") }
  if book == :billing {
    text.add(if @is_canceled { ",canceled" } else { ",active" })
  }

  text
}

fn in_words(found: Line?) -> Text {
  line = found else return "nothing"
  hold = line.hold.map(days => ", on hold {days.join(" to ")}") else ""
  status = if line.is_canceled { ", canceled" } else { "" }
  "{line.plan.title} {line.term.join(" to ")}{hold}{status}"
}

fn held_days(line: Line?) -> List<Int> {
  remaining_days.filter(day => line?.hold is some(days) and days.has(day))
}

// A reader's billing rows, in date order.
data Account { terms: List<Line>, grace: Grace }

// Returns the term that this day belongs to, if the day is paid for or in grace.
fn Account.term_on(self, day: Int) -> Line? {
  line = try @terms.last_where(begun => begun.term.first <= day)
  grace = if line.is_canceled { 0 } else { @grace }
  if day <= line.term.last + grace { line } else { none }
}

fn Account.owes(self, service: Book, day: Int) -> Bool {
  @term_on(day) is some(line) and line.plan.includes(service)
}

fn Account.to_come(self) -> List<Line> { @terms.filter(line => line.term.first > 0) }

fn Account.current_term(self) -> Line? {
  if @term_on(0) is some(line) { return line }
  if @to_come().first() is some(line) { return line }
  @terms.last()
}

fn Account.in_words(self) -> Text {
  current = @current_term() else return "nothing"
  shown = @terms.filter(line => line.term.first >= current.term.first or held_days(line) != [])
  shown.map(line => in_words(line)).join(", then ")
}

// Returns each unbroken run of days that are in a hold which isn't over.
fn Account.holds(self) -> List<Days> {
  var holds = List<Days>()
  for day in all_days {
    if not @terms.any(line => line.hold is some(days) and days.last >= 0 and days.has(day)) {
      continue
    }

    if edit holds.last() is some(latest) and latest.last == day - 1 {
      latest.last = day
    } else {
      holds.push(Days { first: day, last: day })
    }
  }

  holds
}

type Ruling = fine | send(Text, Line) | ask(Text)

fn unlisted(plan: Plan) -> Ruling { :ask("the desk has no plan called {plan.title}") }

fn judge(service: Book, account: Account, current: Line?) -> Ruling {
  if current is some(line) and line.plan.is_unlisted() and line.term.last >= 0 {
    return unlisted(line.plan)
  }

  if account.term_on(0) is some(line) and line.plan.is_unlisted() { return unlisted(line.plan) }
  to_come = account.to_come()
  for line in to_come {
    if line.plan.is_unlisted() { return unlisted(line.plan) }
  }

  running: Line? = if current is some(line) and line.term.has(0) { line } else { none }
  not_owed = running.map(line => Ruling.send("stop", line)) else :fine
  paid = account.current_term() else return not_owed
  if not account.owes(service, 0) {
    is_early = paid.term.first > 0 or to_come.any(line => line.plan.includes(service))
    if is_early and running is not none { return :ask("it's running before the paid term begins") }
    return not_owed
  }

  var owed = Days { first: paid.term.first, last: 0 }
  while account.owes(service, owed.last + 1) { owed.last += 1 }
  last_term = account.term_on(owed.last) else panic("that day is owed")

  holds: List<Days> = if service == :delivery { account.holds() } else { [] }
  wanted = Line { plan: paid.plan, term: owed, hold: holds.first() }
  away = held_days(wanted)
  paused = held_days(current)
  if holds.size > 1 or (paused != [] and paused != away) {
    return :ask("the vacation holds differ")
  }

  line = running else {
    if away.has(0) { return :fine }
    if current is some(later) and later.term.last > owed.last {
      return :send("start", Line { ..wanted, term: Days { ..owed, last: later.term.last } })
    }

    return :send("start", wanted)
  }

  agrees = line.plan == paid.plan and line.term.last >= last_term.term.last and paused == away
  is_about_to_lapse = line.term.last is 0 | 1 and line.term.last < owed.last
  if agrees and not is_about_to_lapse { return :fine }
  :send("change", Line {
    ..wanted,
    term: Days { ..line.term, last: max(line.term.last, owed.last) },
  })
}

// Whether a reader who has paid is locked out, or their service is about to lapse, if staff is a
// pass.
fn goes_without(service: Book, account: Account, current: Line?) -> Bool {
  paid = remaining_days.filter(
    day => account.owes(service, day) or account.term_on(day)?.plan == Plan.gift
  )
  running = remaining_days.filter(day => current is some(line) and line.term.has(day))
  is_away = service == :delivery and account.holds().any(days => days.has(0))
  if paid.has(0) and not is_away and (not running.has(0) or held_days(current).has(0)) {
    return true
  }

  (running == [0] and paid.has(1)) or (running == [0, 1] and paid.has(2))
}

// Whether a running service is wrong in a way that's listed, if staff is a pass.
fn runs_wrongly(service: Book, account: Account, current: Line?) -> Bool {
  line = current else return false
  if not line.term.has(0) { return false }

  todays_plan = account.term_on(0)?.plan
  is_on_desks_plans = not line.plan.is_unlisted() and todays_plan != Plan.staff
  if is_on_desks_plans and (not account.owes(service, 0) or todays_plan != line.plan) {
    return true
  }

  away = account.terms.flat_map(term => held_days(term))
  service == :delivery and away.any(day => not held_days(line).has(day))
}

fn first_conflict(lines: [Line], may_renew: Bool) -> (Line, Line)? {
  for at, line in lines {
    for earlier in lines[..at] {
      shares_a_day = all_days.any(day => earlier.term.has(day) and line.term.has(day))
      if earlier != line and (shares_a_day or not may_renew) { return (earlier, line) }
    }
  }

  none
}

// A line of the report. A correction also has the line that its service is to be sent.
data Item { words: Text, update: (Book, Text)? = none, is_stop: Bool = false }

fn Reader.items(self, number: Int, grace: Grace, renewals: Bool, has_pass: Bool) -> List<Item> {
  var items = List<Item>()
  for book in Book.all {
    if first_conflict(@lines(book), renewals and book == :billing) is some((one, other)) {
      both = "{in_words(one)}; {in_words(other)}"
      items.push(Item { words: "{number} {book}: conflicting duplicates ({both})" })
    }
  }

  if not items.is_empty() { return items }
  var terms = @lines(:billing).sorted_by(line => line.term.first)
  terms.dedup()
  account = Account { terms, grace }
  for service in [Book.access, :delivery] {
    current: Line? = @lines(service).first()
    evidence = "(billing has {account.in_words()}; {service} has {in_words(current)})"
    ruling = judge(service, account, current)
    is_harmful = goes_without(service, account, current) or runs_wrongly(service, account, current)
    if has_pass and ruling == unlisted(:staff) and not is_harmful { continue }

    match ruling {
      :fine => {}
      :ask(why) => items.push(Item { words: "{number} {service}: {why} {evidence}" })
      :send(action, line) => items.push(Item {
        words: "{number} {service}: {action} {evidence}",
        update: (service, "{action},{line.csv(number, service)}"),
        is_stop: action == "stop",
      })
    }
  }

  items
}

pub data Newspaper {
  readers: List<Reader>,
  grace: Grace,
  renewals: Bool = false,
  has_pass: Bool = false,
}

// Numbers soon pass 9, where their order as text differs from their order as numbers.
const first_number = 8

// Returns the lines of an export, without its closing count.
pub fn Newspaper.rows(self, book: Book) -> List<Text> {
  var rows = List<Text>()
  for index, reader in @readers {
    for line in reader.lines(book) { rows.push(line.csv(first_number + index, book)) }
  }

  rows
}

pub fn as_lines(lines: [Text]) -> Text { lines.map(line => "{line}\n").join("") }

pub fn with_count(lines: [Text]) -> Text { as_lines(lines) + "END,{lines.size}\n" }

pub fn Newspaper.desk_json(self, limit: Int) -> Text {
  """
    \{
      "grace_days": {@grace},
      "removal_limit": {limit},
      "renewals": {@renewals},
      "passes": [{if @has_pass { `"staff"` } else { "" }}],
      "plans": {plans_json},
      "exports": \{"billing": "billing", "access": "access", "delivery": "delivery"},
      "updates": \{"access": "update-access", "delivery": "update-delivery"}
    }
    """
}

fn Newspaper.items(self) -> List<Item> {
  var items = List<Item>()
  for index, reader in @readers {
    items.append(reader.items(first_number + index, @grace, @renewals, @has_pass))
  }

  items
}

pub fn Newspaper.removals(self) -> Int { @items().count(item => item.is_stop) }

// All that a run lets anyone see. An update's input is none if it isn't run.
pub data Effects {
  exit_code: Int,
  report: Text = "",
  messages: Text = "",
  commands_started: Int,
  to_access: Text? = none,
  to_delivery: Text? = none,
}

// Returns the effects of a run in which nothing fails, from the lines of its report and updates.
pub fn finished(
  exit_code: Int = 0,
  report: List<Text> = [],
  to_access: List<Text> = [],
  to_delivery: List<Text> = [],
) -> Effects {
  var messages = "", commands_started = Book.all.size
  for (service, count) in [(Book.access, to_access.size), (Book.delivery, to_delivery.size)] {
    if count == 0 { continue }
    corrections = count.with_noun("correction", "corrections")
    messages.add("who-gets-the-paper: sent {corrections} to {service}\n")
    commands_started += 1
  }

  Effects {
    exit_code,
    report: as_lines(report),
    messages,
    commands_started,
    to_access: if to_access.is_empty() { none } else { with_count(to_access) },
    to_delivery: if to_delivery.is_empty() { none } else { with_count(to_delivery) },
  }
}

fn section(title: Str, items: [Item]) -> List<Text> {
  if items.is_empty() { [] } else { ["{title}:"] + items.map(item => "  {item.words}") }
}

fn lines_for(service: Book, sent: [Item]) -> List<Text> {
  sent.filter_map(item => {
    (target, line) = try item.update
    if target == service { line } else { none }
  })
}

pub fn Newspaper.effects(self, limit: Int) -> Effects {
  items = @items()
  removals = @removals()
  cases = items.filter(item => item.update is none)
  held = items.filter(item => item.is_stop and removals > limit)
  sent = items.filter(item => item.update is not none and not held.has(item))
  finished(
    exit_code: if cases.is_empty() and held.is_empty() { 0 } else { 1 },
    report: section("Corrections", sent)
      + section("For a person", cases)
      + section("Removals held for a person ({removals} found, limit {limit})", held),
    to_access: lines_for(:access, sent),
    to_delivery: lines_for(:delivery, sent),
  )
}

fn number_in(row: Str) -> Int {
  row.cut(',').0.to_int() else panic("a row begins with its number")
}

// Does to a system's rows what README.md asks of an update command.
pub fn apply(edit rows: List<Text>, input: Str) {
  for line in input.lines() {
    (action, some(row)) = line.cut(',') else panic("a line begins with an action")
    match action {
      "start" | "change" => {
        rows.retain(other => number_in(other) != number_in(row))
        rows.push(row)
      }
      "stop" => rows.retain(other => other != row)
      else => expect action == "END"
    }
  }

  rows.sort_by(row => number_in(row))
}
