// The definitions that the claims use. They go day by day, and call none of the code that they
// check, so that a slip can't be in both.
part of policy

// Whether `paid` is the latest term that has begun by this day, and pays for it or gives it grace.
spec fn Policy.covers(self, day: Int, paid: Row, billed: [Row]) -> Bool {
  days_late = day - paid.term.last
  paid.term.first <= day
    and (days_late <= 0 or (days_late <= @grace_days and not paid.is_canceled))
    and every other in billed { not (paid.term.first < other.term.first <= day) }
}

spec fn Policy.entitles(self, paid: Row, service: Service) -> Bool {
  included = @plans.get(paid.plan) else return false
  included.has(service)
}

// Whether the reader has paid for this service on this day, or is in the grace period for it.
spec fn Policy.owes_on(self, day: Int, service: Service, billed: [Row]) -> Bool {
  any paid in billed { @covers(day, paid, billed) and @entitles(paid, service) }
}

pub spec fn Policy.owes(self, service: Service, billed: [Row]) -> Bool {
  @owes_on(@today, service, billed)
}

// Whether it's owed without a break from today through this day.
spec fn Policy.owes_through(self, last: Int, service: Service, billed: [Row]) -> Bool {
  every day in @today..=last { @owes_on(day, service, billed) }
}

spec fn runs_on(day: Day, row: Row?) -> Bool {
  row is some(found) and found.term.first <= day <= found.term.last
}

spec fn is_held_on(day: Day, row: Row?) -> Bool {
  row is some(found) and found.hold is some(hold) and hold.first <= day <= hold.last
}

// Whether any term has a hold that includes this day, and isn't over.
spec fn Policy.is_away_on(self, day: Day, billed: [Row]) -> Bool {
  any paid in billed {
    paid.hold is some(hold) and hold.first <= day <= hold.last and hold.last >= @today
  }
}

// Whether the reader is to come back from one vacation, and then leave on another.
spec fn Policy.is_away_twice(self, billed: [Row]) -> Bool {
  any home: Day {
    not @is_away_on(home, billed)
      and (any day: Day { @today <= day < home and @is_away_on(day, billed) })
      and (any day: Day { day > home and @is_away_on(day, billed) })
  }
}

// Whether this term is paid for or in grace today, or is still to come.
spec fn Policy.is_live(self, paid: Row, billed: [Row]) -> Bool {
  @covers(@today, paid, billed) or paid.term.first > @today
}

// Whether the service's system has a hold on this day if, and only if, it should.
spec fn Policy.hold_agrees_on(
  self,
  day: Day,
  service: Service,
  billed: [Row],
  current: Row?,
) -> Bool {
  is_held_on(day, current) == (service == :delivery and @is_away_on(day, billed))
}

// Whether the rows give this reason to ask a person. NOTES.md lists the reasons.
pub spec fn Policy.has_doubt(
  self,
  doubt: Doubt,
  service: Service,
  billed: [Row],
  current: Row?,
) -> Bool {
  match doubt {
    :unknown_plan(plan) => not @plans.has(plan)
      and ((current is some(row) and row.plan == plan and row.term.last >= @today)
        or any paid in billed { paid.plan == plan and @is_live(paid, billed) })
    :runs_before_term => runs_on(@today, current)
      and not @owes(service, billed)
      and any later in billed {
        later.term.first > @today
          and (@entitles(later, service)
            or every paid in billed { not @covers(@today, paid, billed) })
      }
    :unclear_holds => @owes(service, billed)
      and ((service == :delivery and @is_away_twice(billed))
        or ((any day: Day { day >= @today and is_held_on(day, current) })
          and (any day: Day {
            day >= @today and not @hold_agrees_on(day, service, billed, current)
          })))
  }
}

// Whether the service's row has today's plan, lasts through every term of the stretch, isn't about
// to run out before its grace does, and has the right hold.
spec fn Policy.is_up_to_date(self, service: Service, billed: [Row], current: Row?) -> Bool {
  current is some(row)
    and (every paid in billed {
      if @covers(@today, paid, billed) { row.plan == paid.plan }
    })
    and (every paid in billed {
      if @owes_through(paid.term.last, service, billed) { row.term.last >= paid.term.last }
    })
    and (row.term.last > @today + 1
      or row.term.last == end_of_calendar
      or not @owes_through(row.term.last + 1, service, billed))
    and every day: Day {
      day < @today or @hold_agrees_on(day, service, billed, current)
    }
}

// Whether this day is paid for or in grace, on a plan that isn't a pass and may include the
// service.
spec fn Policy.may_owe_on(self, day: Int, service: Service, billed: [Row]) -> Bool {
  @owes_on(day, service, billed) or any paid in billed {
    @covers(day, paid, billed) and not @plans.has(paid.plan) and not @passes.has(paid.plan)
  }
}

// Whether the service fails to reach the reader today, though they haven't told billing that
// they're away.
spec fn Policy.is_unserved(self, service: Service, billed: [Row], current: Row?) -> Bool {
  (not runs_on(@today, current) or is_held_on(@today, current))
    and not (service == :delivery and @is_away_on(@today, billed))
}

// Whether this row is on one of the desk's plans, and neither today's term nor a pass explains it.
spec fn Policy.is_unaccounted_for(self, row: Row, service: Service, billed: [Row]) -> Bool {
  @plans.has(row.plan)
    and (every paid in billed {
      not (@covers(@today, paid, billed) and @passes.has(paid.plan))
    })
    and (not @owes(service, billed)
      or any paid in billed { @covers(@today, paid, billed) and paid.plan != row.plan })
}

// The next four are the reasons to list a case about a pass.

// Whether the service fails to reach a reader who may have paid for it.
spec fn Policy.is_locked_out(self, service: Service, billed: [Row], current: Row?) -> Bool {
  @is_unserved(service, billed, current) and @may_owe_on(@today, service, billed)
}

// Whether it ends today or tomorrow, though they may have paid for the day after its last.
spec fn Policy.is_about_to_lapse(self, service: Service, billed: [Row], current: Row?) -> Bool {
  current is some(row)
    and runs_on(@today, row)
    and row.term.last - @today is 0 | 1
    and row.term.last != end_of_calendar
    and @may_owe_on(row.term.last + 1, service, billed)
}

// Whether it's running on one of the desk's plans, and isn't owed or has the wrong one.
spec fn Policy.runs_unaccounted_for(self, service: Service, billed: [Row], current: Row?) -> Bool {
  current is some(row) and runs_on(@today, row) and @is_unaccounted_for(row, service, billed)
}

// Whether delivery is running, and lacks a day that billing has on hold, today or later.
spec fn Policy.runs_without_hold(self, service: Service, billed: [Row], current: Row?) -> Bool {
  service == :delivery and runs_on(@today, current) and any day: Day {
    day >= @today and @is_away_on(day, billed) and not is_held_on(day, current)
  }
}
