// Compares what billing says a reader is owed with what access or delivery gives them.
import ./rows { Day, Row, Span, System, is_in_date_order }

// The systems that can be corrected.
pub table Service | system: System {
  access          | :access
  delivery        | :delivery
}

pub data Policy {
  today: Day,
  grace_days: u32,
  plans: Map<Text, List<Service>>,  // What each plan includes.
}

pub type Action = start | change | stop

// Why the exports don't settle what should be done.
pub type Doubt = unknown_plan(Text) | runs_before_term | holds_differ

// A start or a change has the row as it should be, and a stop has the row to remove.
pub type Verdict = leave | correct(Action, Row) | refer(Doubt)

// This is 9999-12-31, which billing systems use for a term with no end.
const last_day = 2_932_896

// Returns the last day that the term at this position pays for or gives grace for.
fn Policy.last_owed_day(self, billed: [Row], at: Size) -> Day {
  paid = billed[at]
  if paid.is_canceled { return paid.term.last }
  grace_limit = if billed.get(at + 1) is some(next) { next.term.first - 1 } else { last_day }
  min(paid.term.last + @grace_days, grace_limit)
}

// Returns how many terms have run out, grace and all. Any that comes next is the current term.
fn Policy.count_expired(self, billed: [Row]) -> Size {
  var count = 0
  while count < billed.size and @last_owed_day(billed, count) < @today { count += 1 }
  count
}

fn Policy.includes(self, service: Service, paid: Row) -> Bool {
  @plans.get(paid.plan) is some(included) and included.has(service)
}

// Returns the part of a hold that isn't past. Systems may disagree about the rest.
fn Policy.remaining_hold(self, whole: Span?) -> Span? {
  hold = try whole
  if hold.last < @today { none } else { Span { first: max(hold.first, @today), last: hold.last } }
}

type Holds = at_most_one(Span?) | several

// Joins billing's holds that aren't over, where they overlap or have no day between them.
fn Policy.join_holds(self, billed: [Row]) -> Holds {
  claim (result is :several) == @is_away_twice(billed)
  claim if result is :at_most_one(found) {
    every day: Day {
      @is_away_on(day, billed) == (found is some(days) and days.has(day))
    }
  }

  claim if result is :at_most_one(some(days)) { days.last >= @today }

  // A hold needn't lie within its term, so the terms' order isn't the holds'.
  var holds = billed.filter_map(paid => {
    if paid.hold is some(hold) and hold.last >= @today { hold } else { none }
  })

  holds.sort_by(hold => hold.first)

  // From here on, the proof needs only these holds, and not the terms that they came from.
  prove every day: Day { @is_away_on(day, billed) == holds.any(hold => hold.has(day)) }

  var joined = holds.first() else return :at_most_one(none)
  for at, hold in holds {
    invariant every done in 0..at { holds[done].last <= joined.last }
    invariant every day: Day {
      if joined.has(day) { @is_away_on(day, billed) }
    }

    if hold.first > joined.last + 1 {
      prove @is_away_on(joined.last, billed) and @is_away_on(hold.first, billed)
      prove not @is_away_on(joined.last + 1, billed)
      return :several
    }

    joined = Span { first: joined.first, last: max(joined.last, hold.last) }
  }

  :at_most_one(joined)
}

// Whether `paid` is the latest term that has begun by this day, and pays for it or gives it grace.
spec fn Policy.covers(self, day: Int, paid: Row, billed: [Row]) -> Bool {
  days_late = day - paid.term.last
  paid.term.first <= day
    and (days_late <= 0 or (days_late <= @grace_days and not paid.is_canceled))
    and every other in billed { not (paid.term.first < other.term.first <= day) }
}

spec fn Policy.entitles(self, paid: Row, service: Service) -> Bool {
  included = @plans.get(paid.plan) else return false
  included.has(service)
}

// Whether the reader has paid for this service on this day, or is in the grace period for it.
spec fn Policy.owes_on(self, day: Int, service: Service, billed: [Row]) -> Bool {
  any paid in billed { @covers(day, paid, billed) and @entitles(paid, service) }
}

pub spec fn Policy.owes(self, service: Service, billed: [Row]) -> Bool {
  @owes_on(@today, service, billed)
}

// Whether it's owed without a break from today through this day.
spec fn Policy.owes_through(self, last: Int, service: Service, billed: [Row]) -> Bool {
  every day in @today..=last { @owes_on(day, service, billed) }
}

spec fn runs_on(day: Day, row: Row?) -> Bool {
  row is some(found) and found.term.first <= day <= found.term.last
}

spec fn is_held_on(day: Day, row: Row?) -> Bool {
  row is some(found) and found.hold is some(hold) and hold.first <= day <= hold.last
}

// Whether any term has a hold that includes this day, and isn't over.
spec fn Policy.is_away_on(self, day: Day, billed: [Row]) -> Bool {
  any paid in billed {
    paid.hold is some(hold) and hold.first <= day <= hold.last and hold.last >= @today
  }
}

// Whether the reader is to come back from one vacation, and then leave on another.
spec fn Policy.is_away_twice(self, billed: [Row]) -> Bool {
  any home: Day {
    not @is_away_on(home, billed)
      and (any day: Day { @today <= day < home and @is_away_on(day, billed) })
      and (any day: Day { day > home and @is_away_on(day, billed) })
  }
}

// Whether this term is paid for or in grace today, or is still to come.
spec fn Policy.is_live(self, paid: Row, billed: [Row]) -> Bool {
  @covers(@today, paid, billed) or paid.term.first > @today
}

// Whether the service's system has a hold on this day if, and only if, it should.
spec fn Policy.hold_agrees_on(
  self,
  day: Day,
  service: Service,
  billed: [Row],
  current: Row?,
) -> Bool {
  is_held_on(day, current) == (service == :delivery and @is_away_on(day, billed))
}

// Whether the rows give this reason to ask a person. NOTES.md lists the reasons.
pub spec fn Policy.has_doubt(
  self,
  doubt: Doubt,
  service: Service,
  billed: [Row],
  current: Row?,
) -> Bool {
  match doubt {
    :unknown_plan(plan) => not @plans.has(plan)
      and ((current is some(row) and row.plan == plan and row.term.last >= @today)
        or any paid in billed { paid.plan == plan and @is_live(paid, billed) })
    :runs_before_term => runs_on(@today, current)
      and not @owes(service, billed)
      and any later in billed {
        later.term.first > @today
          and (@entitles(later, service)
            or every paid in billed { not @covers(@today, paid, billed) })
      }
    :holds_differ => @owes(service, billed)
      and ((service == :delivery and @is_away_twice(billed))
        or ((any day: Day { day >= @today and is_held_on(day, current) })
          and (any day: Day {
            day >= @today and not @hold_agrees_on(day, service, billed, current)
          })))
  }
}

// Whether the service's row has today's plan, lasts through every term of the stretch, isn't about
// to run out before its grace does, and has the right hold.
spec fn Policy.is_up_to_date(self, service: Service, billed: [Row], current: Row?) -> Bool {
  current is some(row)
    and (every paid in billed {
      if @covers(@today, paid, billed) { row.plan == paid.plan }
    })
    and (every paid in billed {
      if @owes_through(paid.term.last, service, billed) { row.term.last >= paid.term.last }
    })
    and (row.term.last > @today + 1
      or row.term.last == last_day
      or not @owes_through(row.term.last + 1, service, billed))
    and every day: Day {
      day < @today or @hold_agrees_on(day, service, billed, current)
    }
}

// `billed` is the reader's terms in billing, and `current` is their row in the service's own
// system.
pub fn Policy.decide(self, service: Service, billed: [Row], current: Row?) -> Verdict {
  proved require is_in_date_order(billed)

  // A service that's owed is never stopped, and no other is started or changed.
  claim if result is :correct(action, _) { (action != :stop) == @owes(service, billed) }

  // A start or a change runs today, on the plan of today's term.
  claim if result is :correct(:start | :change, row) {
    runs_on(@today, row) and every paid in billed {
      if @covers(@today, paid, billed) {
        row.subscriber == paid.subscriber and row.plan == paid.plan
      }
    }
  }

  // It gives every day of the unbroken stretch that's paid for or in grace. It gives no other,
  // except those up to the last day of the row that it replaces.
  claim if result is :correct(:start | :change, row) {
    every day: Day {
      if day >= @today {
        runs_on(day, row)
          == (@owes_through(day, service, billed)
            or (current is some(was) and day <= was.term.last))
      }
    }
  }

  // A start has the first day of today's term, and a change keeps the service's own.
  claim if result is :correct(:start, row) {
    every paid in billed {
      if @covers(@today, paid, billed) { row.term.first == paid.term.first }
    }
  }

  claim if result is :correct(:change, row) { row.term.first == current?.term.first }

  // Only a stop takes days off the end of a row, running or still to come, and it names that row.
  claim if result is :correct(action, row) and current is some(was) {
    if action == :stop { row == was } else { row.term.last >= was.term.last }
  }

  claim if result is :correct(:stop, _) { runs_on(@today, current) }

  // A reader who is locked out is never left so, unless they asked for no papers today.
  claim if result is :leave and @owes(service, billed) {
    (runs_on(@today, current) and not is_held_on(@today, current))
      or (service == :delivery and @is_away_on(@today, billed))
  }

  // Nor is a service left running if it isn't owed.
  claim if result is :leave and runs_on(@today, current) { @owes(service, billed) }

  // No correction sends a paper on a day that either system has on hold.
  claim if service == :delivery and result is :correct(:start | :change, row) {
    every day: Day {
      if day >= @today and (@is_away_on(day, billed) or is_held_on(day, current)) {
        is_held_on(day, row)
      }
    }
  }

  // No correction holds back a service on a day that the reader didn't ask for.
  claim if result is :correct(:start | :change, row) {
    every day: Day {
      if is_held_on(day, row) { service == :delivery and @is_away_on(day, billed) }
    }
  }

  // A start is only for a service that isn't running, and never comes during a hold.
  claim if result is :correct(:start, _) {
    not runs_on(@today, current) and not (service == :delivery and @is_away_on(@today, billed))
  }

  // A change is only for a running service that's out of date, and no such service is left alone.
  claim if result is :correct(:change, _) {
    runs_on(@today, current) and not @is_up_to_date(service, billed, current)
  }

  claim if result is :leave and runs_on(@today, current) {
    @is_up_to_date(service, billed, current)
  }

  // A case goes to a person exactly if there's a reason to, and the reason that's given is true.
  claim if result is :refer(doubt) { @has_doubt(doubt, service, billed, current) }
  claim every doubt: Doubt {
    if @has_doubt(doubt, service, billed, current) { result is :refer(_) }
  }

  // An unlisted plan is the first reason given: the service's own, or else billing's earliest.
  claim if current is some(own) and own.term.last >= @today and not @plans.has(own.plan) {
    result is :refer(:unknown_plan(plan)) and plan == own.plan
  } else {
    every paid in billed {
      if @is_live(paid, billed) and not @plans.has(paid.plan) {
        result is :refer(:unknown_plan(plan)) and any named in billed {
          named.plan == plan and @is_live(named, billed) and named.term.first <= paid.term.first
        }
      }
    }
  }

  // The next three say what must never happen to the readers whom `owes` leaves out. Someone who
  // has paid, even in advance, only loses a service that the desk says their present plan lacks,
  // and that every plan to come lacks too.
  claim if result is :correct(:stop, _) {
    every paid in billed {
      spec grace = if paid.is_canceled { 0 } else { Int(@grace_days) }
      paid.term.last + grace < @today
        or (any next in billed { paid.term.last < next.term.first <= @today })
        or ((any begun in billed { @covers(@today, begun, billed) })
          and @plans.get(paid.plan) is some(included)
          and not included.has(service))
    }
  }

  // Someone who has paid for a plan that the desk doesn't list is never passed over.
  claim every paid in billed {
    if not @plans.has(paid.plan) and paid.term.last >= @today { result is :refer(:unknown_plan(_)) }
  }

  // A pass that the desk doesn't list is never stopped or replaced before it has run out.
  claim if result is :correct(_, _) and current is some(was) {
    @plans.has(was.plan) or was.term.last < @today
  }

  // A plan that the desk hasn't listed, such as a staff pass, may have rules of its own.
  if current is some(row) and row.term.last >= @today and not @plans.has(row.plan) {
    return :refer(:unknown_plan(row.plan))
  }

  at = @count_expired(billed)
  account = billed.get(at) else return @stop_if_running(current)
  included = @plans.get(account.plan) else return :refer(:unknown_plan(account.plan))
  later_terms = billed[at + 1..]
  if later_terms.first_where(paid => not @plans.has(paid.plan)) is some(unlisted) {
    return :refer(:unknown_plan(unlisted.plan))
  }

  if account.term.first <= @today {
    if included.has(service) { return @provide(service, billed, at, current) }
    if not later_terms.any(paid => @includes(service, paid)) { return @stop_if_running(current) }
  }

  // Billing may show only a renewal, while the term before it is still running.
  is_running = current is some(row) and row.term.has(@today)
  if is_running { :refer(:runs_before_term) } else { :leave }
}

fn Policy.stop_if_running(self, current: Row?) -> Verdict {
  if current is some(row) and row.term.has(@today) { :correct(:stop, row) } else { :leave }
}

// Where the unbroken run of days on which a service is owed ends, without and with its last grace.
data Stretch { last_paid: Day, last_owed: Day }

// Follows a service from today's term, which is at `start`, for as long as it's owed without a
// break.
fn Policy.stretch(self, service: Service, billed: [Row], start: Size) -> Stretch {
  proved require is_in_date_order(billed) and start < billed.size
  proved require @covers(@today, billed[start], billed) and @entitles(billed[start], service)

  claim result.last_owed >= @today
  claim every day: Day {
    @owes_through(day, service, billed) == (day <= result.last_owed)
  }

  claim any paid in billed { paid.term.last == result.last_paid }
  claim every paid in billed {
    (paid.term.last <= result.last_paid) == (paid.term.last <= result.last_owed)
  }

  var at = start
  while billed.get(at + 1) is some(next)
      and next.term.first == @last_owed_day(billed, at) + 1
      and @includes(service, next) {
    invariant start <= at < billed.size and @entitles(billed[at], service)
    invariant @owes_through(billed[at].term.first - 1, service, billed)

    at += 1
  }

  last_owed = @last_owed_day(billed, at)
  prove last_owed == last_day or not @owes_on(last_owed + 1, service, billed)
  Stretch { last_paid: billed[at].term.last, last_owed }
}

// Most readers renew, so the days of grace are only added once a service ends today or tomorrow.
// Tomorrow counts so that one failed run does no harm.
fn Policy.ends_too_soon(self, stretch: Stretch, running: Row) -> Bool {
  last = running.term.last
  last < stretch.last_paid or (last <= @today + 1 and last < stretch.last_owed)
}

// Decides for a reader who is owed this service today, by the term at this position.
fn Policy.provide(self, service: Service, billed: [Row], at: Size, current: Row?) -> Verdict {
  proved require is_in_date_order(billed) and at < billed.size
  proved require @covers(@today, billed[at], billed) and @entitles(billed[at], service)

  holds = if service == :delivery { @join_holds(billed) } else { :at_most_one(none) }

  // Delivery can keep only one hold.
  :at_most_one(billed_hold) = holds else return :refer(:holds_differ)
  hold = @remaining_hold(billed_hold)
  current_hold = @remaining_hold(current?.hold)

  // The reader may have told only the carrier, so delivery's own hold is never overwritten.
  if current_hold is not none and current_hold != hold { return :refer(:holds_differ) }

  // An earlier last day would be a removal that the desk's limit never counted.
  stretch = @stretch(service, billed, at)
  last = if current is some(row) {
    max(row.term.last, stretch.last_owed)
  } else {
    stretch.last_owed
  }

  account = billed[at]
  wanted = Row {
    subscriber: account.subscriber,
    plan: account.plan,
    term: Span { first: account.term.first, last },
    hold: billed_hold,
  }

  if current is some(row) and row.term.has(@today) {
    if row.plan == account.plan and not @ends_too_soon(stretch, row) and current_hold == hold {
      return :leave
    }

    return :correct(:change, Row { ..wanted, term: Span { first: row.term.first, last } })
  }

  is_away = hold is some(days) and days.has(@today)
  if is_away { :leave } else { :correct(:start, wanted) }
}

// Whether this day is paid for or in grace, on a plan that isn't a pass and may include the
// service.
spec fn Policy.may_owe_on(self, day: Int, service: Service, billed: [Row], passes: [Text]) -> Bool {
  @owes_on(day, service, billed) or any paid in billed {
    @covers(day, paid, billed) and not @plans.has(paid.plan) and not passes.has(paid.plan)
  }
}

// Whether the service fails to reach the reader today, though they haven't told billing that
// they're away.
spec fn Policy.is_shut_out(self, service: Service, billed: [Row], current: Row?) -> Bool {
  (not runs_on(@today, current) or is_held_on(@today, current))
    and not (service == :delivery and @is_away_on(@today, billed))
}

// Whether this row is on one of the desk's plans, and neither today's term nor a pass explains it.
spec fn Policy.is_unaccounted_for(
  self,
  row: Row,
  service: Service,
  billed: [Row],
  passes: [Text],
) -> Bool {
  @plans.has(row.plan)
    and (every paid in billed {
      not (@covers(@today, paid, billed) and passes.has(paid.plan))
    })
    and (not @owes(service, billed)
      or any paid in billed { @covers(@today, paid, billed) and paid.plan != row.plan })
}

// Whether the report lists a case that `decide` has referred. One that's about a pass is left out,
// unless a reader would then go without what they paid for, or get what they shouldn't, and nobody
// would know.
pub fn Policy.is_reported(
  self,
  doubt: Doubt,
  service: Service,
  billed: [Row],
  current: Row?,
  passes: [Text],
) -> Bool {
  proved require is_in_date_order(billed)

  claim result
    == if doubt is :unknown_plan(plan) and passes.has(plan) {
      (@is_shut_out(service, billed, current) and @may_owe_on(@today, service, billed, passes))
        or (current is some(row)
          and runs_on(@today, row)
          and row.term.last - @today is 0 | 1
          and row.term.last != last_day
          and @may_owe_on(row.term.last + 1, service, billed, passes))
        or (current is some(row)
          and runs_on(@today, row)
          and @is_unaccounted_for(row, service, billed, passes))
        or (service == :delivery and runs_on(@today, current) and any day: Day {
          day >= @today and @is_away_on(day, billed) and not is_held_on(day, current)
        })
    } else {
      true
    }

  is_pass = doubt is :unknown_plan(plan) and passes.has(plan)
  if not is_pass { return true }

  is_served = current is some(row) and row.term.has(@today) and not @is_on_hold(row)
  is_away = service == :delivery and billed.any(paid => @is_on_hold(paid))
  is_locked_out = not is_served and not is_away and @is_paid_for(@today, service, billed, passes)
  is_about_to_lapse = current is some(row)
    and row.term.has(@today)
    and row.term.last <= @today + 1
    and @is_paid_for(row.term.last + 1, service, billed, passes)

  is_wrong = current is some(row)
    and row.term.has(@today)
    and (@has_wrong_plan(row, service, billed, passes)
      or (service == :delivery and billed.any(paid => @lacks_hold(row, paid))))

  is_locked_out or is_about_to_lapse or is_wrong
}

// A pass may give any plan, and a row on an unlisted plan may have rules of its own.
fn Policy.has_wrong_plan(self, row: Row, service: Service, billed: [Row], passes: [Text]) -> Bool {
  proved require is_in_date_order(billed)

  claim result == @is_unaccounted_for(row, service, billed, passes)

  if not @plans.has(row.plan) { return false }
  account = @term_on(@today, billed) else return true
  not passes.has(account.plan) and (row.plan != account.plan or not @includes(service, account))
}

// Whether this term has a day on hold, today or later, that the row doesn't.
fn Policy.lacks_hold(self, row: Row, paid: Row) -> Bool {
  away = @remaining_hold(paid.hold) else return false
  not (row.hold is some(held) and held.has(away.first) and held.has(away.last))
}

// Returns the term that pays for this day, or gives it grace.
fn Policy.term_on(self, day: Int, billed: [Row]) -> read Row? {
  at = try billed.find_last_where(paid => paid.term.first <= day)
  if day > @last_owed_day(billed, at) { none } else { billed[at] }
}

fn Policy.is_on_hold(self, row: Row) -> Bool { row.hold is some(hold) and hold.has(@today) }

// Days of grace count. A pass is free, but any other unlisted plan may include the service.
fn Policy.is_paid_for(self, day: Int, service: Service, billed: [Row], passes: [Text]) -> Bool {
  proved require is_in_date_order(billed)

  claim result == (day <= last_day and @may_owe_on(day, service, billed, passes))

  account = @term_on(day, billed) else return false
  if @plans.has(account.plan) { @includes(service, account) } else { not passes.has(account.plan) }
}

// Returns the terms that the report shows: the current one, which is the last if all have run out,
// those after it, and any before it whose hold isn't over.
pub fn Policy.terms_to_show(self, billed: [Row]) -> List<Row> {
  if billed.is_empty() { return [] }
  at = min(@count_expired(billed), billed.size - 1)
  billed[..at].filter(paid => @remaining_hold(paid.hold) is not none) + billed[at..]
}

pub proof fn one_correction_is_enough(
  policy: Policy,
  service: Service,
  billed: [Row],
  current: Row?,
) {
  require is_in_date_order(billed)

  claim match policy.decide(service, billed, current) {
    :correct(:stop, _) => policy.decide(service, billed, none) is :leave
    :correct(_, row) => policy.decide(service, billed, row) is :leave
    :leave | :refer(_) => true
  }
}

// Unless it goes to a person, a running service is left running on each of the next two days on
// which it's owed, short of a break in today's stretch. So the next run always finds it running,
// even if the one in between has failed. A case only counts as going to a person if it's reported.
pub proof fn no_service_lapses_between_runs(
  policy: Policy,
  service: Service,
  billed: [Row],
  current: Row,
  day: Day,
  passes: [Text],
) {
  require is_in_date_order(billed)
  require runs_on(policy.today, current)
  require policy.today <= day <= policy.today + 2
  require policy.owes_on(day, service, billed)
  require if policy.owes(service, billed) { policy.owes_through(day, service, billed) }

  claim if policy.decide(service, billed, current) returns verdict {
    match verdict {
      :leave => runs_on(day, current)
      :correct(action, row) => action != :stop and runs_on(day, row)
      :refer(doubt) => policy.is_reported(doubt, service, billed, current, passes)
        or runs_on(day, current)
        or not (policy.owes(service, billed)
          or policy.owes_on(current.term.last + 1, service, billed))
    }
  }
}

// A paying reader who is locked out is let in, or is in the report, whatever passes the desk names.
pub proof fn no_lockout_goes_unseen(
  policy: Policy,
  service: Service,
  billed: [Row],
  current: Row?,
  passes: [Text],
) {
  require is_in_date_order(billed)
  require policy.owes(service, billed) and policy.is_shut_out(service, billed, current)

  claim if policy.decide(service, billed, current) returns verdict {
    match verdict {
      :leave => false
      :correct(action, row) => action != :stop and not policy.is_shut_out(service, billed, row)
      :refer(doubt) => policy.is_reported(doubt, service, billed, current, passes)
    }
  }
}

// If delivery is running and lacks a day of billing's hold, it's stopped, or given that day, or is
// in the report, whatever passes the desk names.
pub proof fn no_missing_hold_goes_unseen(
  policy: Policy,
  billed: [Row],
  current: Row,
  day: Day,
  passes: [Text],
) {
  require is_in_date_order(billed) and runs_on(policy.today, current)
  require day >= policy.today and policy.is_away_on(day, billed) and not is_held_on(day, current)

  claim if policy.decide(:delivery, billed, current) returns verdict {
    match verdict {
      :leave => false
      :correct(action, row) => action == :stop or is_held_on(day, row)
      :refer(doubt) => policy.is_reported(doubt, :delivery, billed, current, passes)
    }
  }
}

// Unless a pass applies today, a running service that's neither corrected nor in the report is
// owed, and is on the plan that was paid for.
pub proof fn no_wrong_service_goes_unseen(
  policy: Policy,
  service: Service,
  billed: [Row],
  current: Row,
  passes: [Text],
) {
  require is_in_date_order(billed) and runs_on(policy.today, current)
  require not passes.has(current.plan)
  require every paid in billed {
    if policy.covers(policy.today, paid, billed) { not passes.has(paid.plan) }
  }

  spec is_right = policy.owes(service, billed) and every paid in billed {
    if policy.covers(policy.today, paid, billed) { current.plan == paid.plan }
  }

  claim if policy.decide(service, billed, current) returns verdict {
    match verdict {
      :leave => is_right
      :correct(_, _) => true
      :refer(doubt) => is_right or policy.is_reported(doubt, service, billed, current, passes)
    }
  }
}

// A service that's stopped once a term to come is added would have been stopped without it.
pub proof fn paying_ahead_causes_no_stop(
  policy: Policy,
  service: Service,
  billed: [Row],
  added: Row,
  renewed: [Row],
  current: Row?,
) {
  require is_in_date_order(billed) and is_in_date_order(renewed)
  require added.term.first > policy.today
  require every row: Row { renewed.has(row) == (billed.has(row) or row == added) }

  claim if policy.decide(service, renewed, current) is :correct(:stop, _) {
    policy.decide(service, billed, current) is :correct(:stop, _)
  }

  prove every paid in billed { renewed.has(paid) }
  prove every paid in renewed { billed.has(paid) or paid == added }
  prove every paid: Row {
    policy.covers(policy.today, paid, billed) == policy.covers(policy.today, paid, renewed)
  }

  prove policy.owes(service, billed) == policy.owes(service, renewed)
  prove every doubt: Doubt {
    if not policy.owes(service, billed) and policy.has_doubt(doubt, service, billed, current) {
      policy.has_doubt(doubt, service, renewed, current)
    }
  }
}
