// Decides whether a service is left alone, corrected or referred to a person.
part of policy

// `billed` is the reader's terms in billing, and `current` is their row in the service's own
// system.
pub fn Policy.decide(self, service: Service, billed: [Row], current: Row?) -> Verdict {
  proved require is_in_date_order(billed)

  // A service that's owed is never stopped, and no other is started or changed.
  claim if result is :correct(action, _) { (action != :stop) == @owes(service, billed) }

  // A start or a change runs today, on the plan of today's term.
  claim if result is :correct(:start | :change, row) {
    runs_on(@today, row) and every paid in billed {
      if @covers(@today, paid, billed) {
        row.subscriber == paid.subscriber and row.plan == paid.plan
      }
    }
  }

  // It gives every day of the unbroken stretch that's paid for or in grace. It gives no other,
  // except those up to the last day of the row that it replaces.
  claim if result is :correct(:start | :change, row) {
    every day: Day {
      if day >= @today {
        runs_on(day, row)
          == (@owes_through(day, service, billed)
            or (current is some(was) and day <= was.term.last))
      }
    }
  }

  // A start has the first day of today's term, and a change keeps the service's own.
  claim if result is :correct(:start, row) {
    every paid in billed {
      if @covers(@today, paid, billed) { row.term.first == paid.term.first }
    }
  }

  claim if result is :correct(:change, row) { row.term.first == current?.term.first }

  // Only a stop takes days off the end of a row, running or still to come, and it names that row.
  claim if result is :correct(action, row) and current is some(was) {
    if action == :stop { row == was } else { row.term.last >= was.term.last }
  }

  claim if result is :correct(:stop, _) { runs_on(@today, current) }

  // A reader who is locked out is never left so, unless they asked for no papers today.
  claim if result is :leave and @owes(service, billed) {
    (runs_on(@today, current) and not is_held_on(@today, current))
      or (service == :delivery and @is_away_on(@today, billed))
  }

  // Nor is a service left running if it isn't owed.
  claim if result is :leave and runs_on(@today, current) { @owes(service, billed) }

  // No correction sends a paper on a day that either system has on hold.
  claim if service == :delivery and result is :correct(:start | :change, row) {
    every day: Day {
      if day >= @today and (@is_away_on(day, billed) or is_held_on(day, current)) {
        is_held_on(day, row)
      }
    }
  }

  // No correction holds back a service on a day that the reader didn't ask for.
  claim if result is :correct(:start | :change, row) {
    every day: Day {
      if is_held_on(day, row) { service == :delivery and @is_away_on(day, billed) }
    }
  }

  // A start is only for a service that isn't running, and never comes during a hold.
  claim if result is :correct(:start, _) {
    not runs_on(@today, current) and not (service == :delivery and @is_away_on(@today, billed))
  }

  // A change is only for a running service that's out of date, and no such service is left alone.
  claim if result is :correct(:change, _) {
    runs_on(@today, current) and not @is_up_to_date(service, billed, current)
  }

  claim if result is :leave and runs_on(@today, current) {
    @is_up_to_date(service, billed, current)
  }

  // A case goes to a person exactly if there's a reason to, and the reason that's given is true.
  claim if result is :refer(doubt) { @has_doubt(doubt, service, billed, current) }
  claim every doubt: Doubt {
    if @has_doubt(doubt, service, billed, current) { result is :refer(_) }
  }

  // An unlisted plan is the first reason given: the service's own, or else billing's earliest.
  claim if current is some(own) and own.term.last >= @today and not @plans.has(own.plan) {
    result is :refer(:unknown_plan(plan)) and plan == own.plan
  } else {
    every paid in billed {
      if @is_live(paid, billed) and not @plans.has(paid.plan) {
        result is :refer(:unknown_plan(plan)) and any named in billed {
          named.plan == plan and @is_live(named, billed) and named.term.first <= paid.term.first
        }
      }
    }
  }

  // The next three say what must never happen to the readers whom `owes` leaves out. Someone who
  // has paid, even in advance, only loses a service that the desk says their present plan lacks,
  // and that every plan to come lacks too.
  claim if result is :correct(:stop, _) {
    every paid in billed {
      spec grace = if paid.is_canceled { 0 } else { Int(@grace_days) }
      paid.term.last + grace < @today
        or (any next in billed { paid.term.last < next.term.first <= @today })
        or ((any begun in billed { @covers(@today, begun, billed) })
          and @plans.get(paid.plan) is some(included)
          and not included.has(service))
    }
  }

  // Someone who has paid for a plan that the desk doesn't list is never passed over.
  claim every paid in billed {
    if not @plans.has(paid.plan) and paid.term.last >= @today { result is :refer(:unknown_plan(_)) }
  }

  // A pass that the desk doesn't list is never stopped or replaced before it has run out.
  claim if result is :correct(_, _) and current is some(was) {
    @plans.has(was.plan) or was.term.last < @today
  }

  // A plan that the desk hasn't listed, such as a staff pass, may have rules of its own.
  if current is some(row) and row.term.last >= @today and not @plans.has(row.plan) {
    return :refer(:unknown_plan(row.plan))
  }

  at = @count_expired(@today, billed)
  account = billed.get(at) else return @stop_if_running(current)
  included = @plans.get(account.plan) else return :refer(:unknown_plan(account.plan))
  later_terms = billed[at + 1..]
  if later_terms.first_where(paid => not @plans.has(paid.plan)) is some(unlisted) {
    return :refer(:unknown_plan(unlisted.plan))
  }

  if account.term.first <= @today {
    if included.has(service) { return @provide(service, billed, at, current) }
    if not later_terms.any(paid => @includes(service, paid)) { return @stop_if_running(current) }
  }

  // Billing may show only a renewal, while the term before it is still running.
  if @running_row(current) is not none { :refer(:runs_before_term) } else { :leave }
}

fn Policy.stop_if_running(self, current: Row?) -> Verdict {
  if @running_row(current) is some(row) { :correct(:stop, row) } else { :leave }
}

// Where the unbroken run of days on which a service is owed ends, without and with its last grace.
data Stretch { last_paid: Day, last_owed: Day }

// Follows a service from today's term, which is at `start`, for as long as it's owed without a
// break.
fn Policy.stretch(self, service: Service, billed: [Row], start: Size) -> Stretch {
  proved require is_in_date_order(billed) and start < billed.size
  proved require @covers(@today, billed[start], billed) and @entitles(billed[start], service)

  claim result.last_owed >= @today
  claim every day: Day {
    @owes_through(day, service, billed) == (day <= result.last_owed)
  }

  claim any paid in billed { paid.term.last == result.last_paid }
  claim every paid in billed {
    (paid.term.last <= result.last_paid) == (paid.term.last <= result.last_owed)
  }

  var at = start
  while billed.get(at + 1) is some(next)
      and next.term.first == @last_owed_day(billed, at) + 1
      and @includes(service, next) {
    invariant start <= at < billed.size and @entitles(billed[at], service)
    invariant @owes_through(billed[at].term.first - 1, service, billed)

    at += 1
  }

  last_owed = @last_owed_day(billed, at)
  prove last_owed == end_of_calendar or not @owes_on(last_owed + 1, service, billed)
  Stretch { last_paid: billed[at].term.last, last_owed }
}

// Most readers renew, so the days of grace are only added once a service ends today or tomorrow.
// Tomorrow counts so that one failed run does no harm.
fn Policy.ends_too_soon(self, stretch: Stretch, running: Row) -> Bool {
  last = running.term.last
  last < stretch.last_paid or (last <= @today + 1 and last < stretch.last_owed)
}

// Decides for a reader who is owed this service today, by the term at this position.
fn Policy.provide(self, service: Service, billed: [Row], at: Size, current: Row?) -> Verdict {
  proved require is_in_date_order(billed) and at < billed.size
  proved require @covers(@today, billed[at], billed) and @entitles(billed[at], service)

  holds = if service == :delivery { @join_holds(billed) } else { :at_most_one(none) }

  // Delivery can keep only one hold.
  :at_most_one(billed_hold) = holds else return :refer(:unclear_holds)
  hold = @remaining_hold(billed_hold)
  current_hold = @remaining_hold(current?.hold)

  // The reader may have told only the carrier, so delivery's own hold is never overwritten.
  if current_hold is not none and current_hold != hold { return :refer(:unclear_holds) }

  // An earlier last day would be a removal that the desk's limit never counted.
  stretch = @stretch(service, billed, at)
  last = if current is some(row) {
    max(row.term.last, stretch.last_owed)
  } else {
    stretch.last_owed
  }

  account = billed[at]
  wanted = Row {
    subscriber: account.subscriber,
    plan: account.plan,
    term: Span { first: account.term.first, last },
    hold: billed_hold,
  }

  if @running_row(current) is some(row) {
    if row.plan == account.plan and not @ends_too_soon(stretch, row) and current_hold == hold {
      return :leave
    }

    return :correct(:change, Row { ..wanted, term: Span { first: row.term.first, last } })
  }

  is_away = hold is some(days) and days.has(@today)
  if is_away { :leave } else { :correct(:start, wanted) }
}

type Holds = at_most_one(Span?) | several

// Joins billing's holds that aren't over, where they overlap or have no day between them.
fn Policy.join_holds(self, billed: [Row]) -> Holds {
  claim (result is :several) == @is_away_twice(billed)
  claim if result is :at_most_one(found) {
    every day: Day {
      @is_away_on(day, billed) == (found is some(days) and days.has(day))
    }
  }

  claim if result is :at_most_one(some(days)) { days.last >= @today }

  // A hold needn't lie within its term, so the terms' order isn't the holds'.
  var holds = billed.filter_map(paid => {
    if paid.hold is some(hold) and hold.last >= @today { hold } else { none }
  })

  holds.sort_by(hold => hold.first)

  // From here on, the proof needs only these holds, and not the terms that they came from.
  prove every day: Day { @is_away_on(day, billed) == holds.any(hold => hold.has(day)) }

  var joined = holds.first() else return :at_most_one(none)
  for at, hold in holds {
    invariant every done in 0..at { holds[done].last <= joined.last }
    invariant every day: Day {
      if joined.has(day) { @is_away_on(day, billed) }
    }

    if hold.first > joined.last + 1 {
      prove @is_away_on(joined.last, billed) and @is_away_on(hold.first, billed)
      prove not @is_away_on(joined.last + 1, billed)
      return :several
    }

    joined = Span { first: joined.first, last: max(joined.last, hold.last) }
  }

  :at_most_one(joined)
}
