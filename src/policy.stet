// Compares what billing says a reader is owed with what access or delivery gives them. This file
// has the types, and the helpers that its parts share.
import ./rows { Day, Row, Span, System, is_in_date_order }

part policy/decision, policy/passes, policy/evidence, policy/specs, policy/guarantees

// The systems that can be corrected.
pub table Service | system: System {
  access          | :access
  delivery        | :delivery
}

pub data Policy {
  today: Day,
  grace_days: u32,
  plans: Map<Text, List<Service>>,  // What each plan includes.
  passes: List<Text> = [],          // The free plans that the desk sets up by hand.
}

pub type Action = start | change | stop

// Why the exports don't settle what should be done.
pub type Doubt =
  | unknown_plan(Text)
  | runs_before_term
  | unclear_holds  // Delivery has a hold that isn't billing's, or billing has several.

// A start or a change has the row as it should be, and a stop has the row to remove.
pub type Verdict = leave | correct(Action, Row) | refer(Doubt)

// This is 9999-12-31, which billing systems use for a term with no end.
const end_of_calendar = 2_932_896

// Returns the last day that the term at this position pays for or gives grace for.
fn Policy.last_owed_day(self, billed: [Row], at: Size) -> Day {
  paid = billed[at]
  if paid.is_canceled { return paid.term.last }
  grace_limit = if billed.get(at + 1) is some(next) { next.term.first - 1 } else { end_of_calendar }
  min(paid.term.last + @grace_days, grace_limit)
}

// Returns how many terms have run out by this day, grace and all. Any that comes next either covers
// the day, or is still to come.
fn Policy.count_expired(self, day: Int, billed: [Row]) -> Size {
  latest = billed.find_last_where(paid => paid.term.first <= day) else return 0
  if day <= @last_owed_day(billed, latest) { latest } else { latest + 1 }
}

// Returns the term that pays for this day, or gives it grace.
fn Policy.term_on(self, day: Int, billed: [Row]) -> read Row? {
  paid = try billed.get(@count_expired(day, billed))
  if paid.term.first <= day { paid } else { none }
}

// Returns the service's row if it's running today, even on hold.
fn Policy.running_row(self, current: Row?) -> read Row? {
  if current is some(row) and row.term.has(@today) { row } else { none }
}

fn Policy.includes(self, service: Service, paid: Row) -> Bool {
  @plans.get(paid.plan) is some(included) and included.has(service)
}

// Returns the part of a hold that isn't past. Systems may disagree about the rest.
fn Policy.remaining_hold(self, whole: Span?) -> Span? {
  hold = try whole
  if hold.last < @today { none } else { Span { first: max(hold.first, @today), last: hold.last } }
}
