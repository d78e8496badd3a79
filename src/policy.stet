// Compares what billing says a reader is owed with what access or delivery gives them.
import ./rows { Day, Row, Span, System }

// The systems that can be corrected.
pub table Service | system: System {
  access          | :access
  delivery        | :delivery
}

pub data Policy {
  today: Day,
  grace_days: u32,
  plans: Map<Text, List<Service>>,  // What each plan includes.
}

pub type Action = start | change | stop

// Why the exports don't settle what should be done.
pub type Doubt = unknown_plan(Text) | runs_before_term | holds_differ

// A start or a change has the row as it should be, and a stop has the row to remove.
pub type Verdict = leave | correct(Action, Row) | refer(Doubt)

// This is 9999-12-31, which billing systems use for a term with no end.
const last_day = 2_932_896

fn Policy.last_owed_day(self, billed: Row) -> Day {
  if billed.is_canceled { billed.term.last } else { min(billed.term.last + @grace_days, last_day) }
}

// Returns the part of a row's hold that isn't past. Systems may disagree about the rest.
fn Policy.remaining_hold(self, row: Row) -> Span? {
  hold = try row.hold
  if hold.last < @today { none } else { Span { first: max(hold.first, @today), last: hold.last } }
}

// Whether the reader has paid for this day, or is in the grace period on it, whatever their plan.
spec fn Policy.covers(self, day: Day, billed: Row?) -> Bool {
  account = billed else return false
  days_late = day - account.term.last
  account.term.first <= day
    and (days_late <= 0 or (days_late <= @grace_days and not account.is_canceled))
}

// Whether the reader has paid for this service today, or is in the grace period for it.
pub spec fn Policy.owes(self, service: Service, billed: Row?) -> Bool {
  account = billed else return false
  included = @plans.get(account.plan) else return false
  included.has(service) and @covers(@today, account)
}

spec fn runs_on(day: Day, row: Row?) -> Bool {
  row is some(found) and found.term.first <= day <= found.term.last
}

spec fn is_held_on(day: Day, row: Row?) -> Bool {
  row is some(found) and found.hold is some(hold) and hold.first <= day <= hold.last
}

// Whether billing shows a term that's paid for or in grace today, or that's still to come.
spec fn Policy.has_account(self, billed: Row?) -> Bool {
  @covers(@today, billed) or (billed is some(account) and account.term.first > @today)
}

// Whether the service's system has a hold on this day if, and only if, it should.
spec fn hold_agrees_on(day: Day, service: Service, billed: Row?, current: Row?) -> Bool {
  is_held_on(day, current) == (service == :delivery and is_held_on(day, billed))
}

// Whether the rows give this reason to ask a person. NOTES.md lists the reasons.
pub spec fn Policy.has_doubt(
  self,
  doubt: Doubt,
  service: Service,
  billed: Row?,
  current: Row?,
) -> Bool {
  match doubt {
    :unknown_plan(plan) => not @plans.has(plan)
      and ((current is some(row) and row.plan == plan and row.term.last >= @today)
        or (billed is some(account) and account.plan == plan and @has_account(account)))
    :runs_before_term =>
      runs_on(@today, current) and billed is some(account) and account.term.first > @today
    :holds_differ => @owes(service, billed)
      and (any day: Day { day >= @today and is_held_on(day, current) })
      and (any day: Day {
        day >= @today and not hold_agrees_on(day, service, billed, current)
      })
  }
}

// Whether the service's row has the billed plan, lasts through the paid term, isn't about to run
// out before its grace does, and has the right hold.
spec fn Policy.is_up_to_date(self, service: Service, billed: Row?, current: Row?) -> Bool {
  billed is some(paid)
    and current is some(row)
    and row.plan == paid.plan
    and row.term.last >= paid.term.last
    and (row.term.last > @today + 1
      or row.term.last == last_day
      or not @covers(row.term.last + 1, paid))
    and every day: Day {
      day < @today or hold_agrees_on(day, service, billed, current)
    }
}

// `billed` is the reader's row in billing, and `current` is their row in the service's own system.
pub fn Policy.decide(self, service: Service, billed: Row?, current: Row?) -> Verdict {
  // A service that's owed is never stopped, and no other is started or changed.
  claim if result is :correct(action, _) { (action != :stop) == @owes(service, billed) }

  // A start or a change gives the billed plan, from today through all that was paid for.
  claim if result is :correct(:start | :change, row) {
    billed is some(paid)
      and row.subscriber == paid.subscriber
      and row.plan == paid.plan
      and runs_on(@today, row)
      and row.term.last >= paid.term.last
  }

  // It gives every day that's paid for or in grace. It gives no other, except those up to the last
  // day of the row that it replaces.
  claim if result is :correct(:start | :change, row) {
    every day: Day {
      if day >= @today {
        runs_on(day, row)
          == (@covers(day, billed) or (current is some(was) and day <= was.term.last))
      }
    }
  }

  // A start has billing's first day, and a change keeps the service's own.
  claim if result is :correct(:start, row) { row.term.first == billed?.term.first }
  claim if result is :correct(:change, row) { row.term.first == current?.term.first }

  // Only a stop takes days off the end of a row, running or still to come, and it names that row.
  claim if result is :correct(action, row) and current is some(was) {
    if action == :stop { row == was } else { row.term.last >= was.term.last }
  }

  claim if result is :correct(:stop, _) { runs_on(@today, current) }

  // A reader who is locked out is never left so, unless they asked for no papers today.
  claim if result is :leave and @owes(service, billed) {
    (runs_on(@today, current) and not is_held_on(@today, current))
      or (service == :delivery and is_held_on(@today, billed))
  }

  // Nor is a service left running if it isn't owed.
  claim if result is :leave and runs_on(@today, current) { @owes(service, billed) }

  // No correction sends a paper on a day that either system has on hold.
  claim if service == :delivery and result is :correct(:start | :change, row) {
    every day: Day {
      if day >= @today and (is_held_on(day, billed) or is_held_on(day, current)) {
        is_held_on(day, row)
      }
    }
  }

  // No correction holds back a service on a day that the reader didn't ask for.
  claim if result is :correct(:start | :change, row) {
    row.hold is none or (service == :delivery and row.hold == billed?.hold)
  }

  // A start is only for a service that isn't running, and never comes during a hold.
  claim if result is :correct(:start, _) {
    not runs_on(@today, current) and not (service == :delivery and is_held_on(@today, billed))
  }

  // A change is only for a running service that's out of date, and no such service is left alone.
  claim if result is :correct(:change, _) {
    runs_on(@today, current) and not @is_up_to_date(service, billed, current)
  }

  claim if result is :leave and runs_on(@today, current) {
    @is_up_to_date(service, billed, current)
  }

  // A case goes to a person exactly if there's a reason to, and the reason that's given is true.
  claim if result is :refer(doubt) { @has_doubt(doubt, service, billed, current) }
  claim every doubt: Doubt {
    if @has_doubt(doubt, service, billed, current) { result is :refer(_) }
  }

  // The next three say what must never happen to the readers whom `owes` leaves out. Someone who
  // has paid, even in advance, only loses a service that the desk says their present plan lacks.
  claim if result is :correct(:stop, _) and billed is some(paid) {
    spec grace = if paid.is_canceled { 0 } else { Int(@grace_days) }
    paid.term.last + grace < @today
      or (paid.term.first <= @today
        and @plans.get(paid.plan) is some(included)
        and not included.has(service))
  }

  // Someone who has paid for a plan that the desk doesn't list is never passed over.
  claim if billed is some(paid) and not @plans.has(paid.plan) and paid.term.last >= @today {
    result is :refer(_)
  }

  // A pass that the desk doesn't list is never stopped or replaced before it has run out.
  claim if result is :correct(_, _) and current is some(was) {
    @plans.has(was.plan) or was.term.last < @today
  }

  // A plan that the desk hasn't listed, such as a staff pass, may have rules of its own.
  if current is some(row) and row.term.last >= @today and not @plans.has(row.plan) {
    return :refer(:unknown_plan(row.plan))
  }

  account = billed else return @stop_if_running(current)
  if @last_owed_day(account) < @today { return @stop_if_running(current) }
  included = @plans.get(account.plan) else return :refer(:unknown_plan(account.plan))

  // Billing may show only a renewal, while the term before it is still running.
  if account.term.first > @today {
    is_running = current is some(row) and row.term.has(@today)
    return if is_running { :refer(:runs_before_term) } else { :leave }
  }

  if included.has(service) {
    @provide(service, account, current)
  } else {
    @stop_if_running(current)
  }
}

fn Policy.stop_if_running(self, current: Row?) -> Verdict {
  if current is some(row) and row.term.has(@today) { :correct(:stop, row) } else { :leave }
}

// Most readers renew, so the days of grace are only added once a service ends today or tomorrow.
// Tomorrow counts so that one failed run does no harm.
fn Policy.ends_too_soon(self, billed: Row, running: Row) -> Bool {
  last = running.term.last
  last < billed.term.last or (last <= @today + 1 and last < @last_owed_day(billed))
}

// Decides for a reader who is owed this service today.
fn Policy.provide(self, service: Service, billed: Row, current: Row?) -> Verdict {
  hold = if service == :delivery { @remaining_hold(billed) } else { none }
  current_hold = if current is some(row) { @remaining_hold(row) } else { none }

  // The reader may have told only the carrier, so delivery's own hold is never overwritten.
  if current_hold is not none and current_hold != hold { return :refer(:holds_differ) }

  // An earlier last day would be a removal that the desk's limit never counted.
  last_owed = @last_owed_day(billed)
  last = if current is some(row) { max(row.term.last, last_owed) } else { last_owed }

  wanted = Row {
    subscriber: billed.subscriber,
    plan: billed.plan,
    term: Span { first: billed.term.first, last },
    hold: if hold is none { none } else { billed.hold },
  }

  if current is some(row) and row.term.has(@today) {
    if row.plan == billed.plan and not @ends_too_soon(billed, row) and current_hold == hold {
      return :leave
    }

    return :correct(:change, Row { ..wanted, term: Span { first: row.term.first, last } })
  }

  is_away = hold is some(days) and days.has(@today)
  if is_away { :leave } else { :correct(:start, wanted) }
}

pub proof fn one_correction_is_enough(
  policy: Policy,
  service: Service,
  billed: Row?,
  current: Row?,
) {
  claim match policy.decide(service, billed, current) {
    :correct(:stop, _) => policy.decide(service, billed, none) is :leave
    :correct(_, row) => policy.decide(service, billed, row) is :leave
    :leave | :refer(_) => true
  }
}

// Unless it goes to a person, a running service is left running on each of the next two days on
// which it's owed. So the next run always finds it running, even if the one in between has failed.
pub proof fn no_service_lapses_between_runs(
  policy: Policy,
  service: Service,
  billed: Row?,
  current: Row,
  day: Day,
) {
  require runs_on(policy.today, current)
  require policy.today <= day <= policy.today + 2
  require Policy { ..policy, today: day }.owes(service, billed)

  claim match policy.decide(service, billed, current) {
    :leave => runs_on(day, current)
    :correct(action, row) => action != :stop and runs_on(day, row)
    :refer(_) => true
  }
}
