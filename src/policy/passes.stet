// Decides which cases about the desk's passes the report can leave out.
part of policy

// Whether the report lists a case that `decide` has referred. One that's about a pass is left out,
// unless a reader would then go without what they paid for, or get what they shouldn't, and nobody
// would know.
pub fn Policy.is_reported(
  self,
  doubt: Doubt,
  service: Service,
  billed: [Row],
  current: Row?,
) -> Bool {
  proved require is_in_date_order(billed)

  claim result
    == if doubt is :unknown_plan(plan) and @passes.has(plan) {
      @is_locked_out(service, billed, current)
        or @is_about_to_lapse(service, billed, current)
        or @runs_unaccounted_for(service, billed, current)
        or @runs_without_hold(service, billed, current)
    } else {
      true
    }

  is_pass = doubt is :unknown_plan(plan) and @passes.has(plan)
  if not is_pass { return true }

  running = @running_row(current)
  is_served = running is some(row) and not @is_on_hold(row)
  is_away = service == :delivery and billed.any(paid => @is_on_hold(paid))
  is_locked_out = not is_served and not is_away and @is_paid_for(@today, service, billed)
  if is_locked_out { return true }

  row = running else return false
  is_about_to_lapse =
    row.term.last <= @today + 1 and @is_paid_for(row.term.last + 1, service, billed)

  is_about_to_lapse
    or @is_unowed_or_on_wrong_plan(row, service, billed)
    or (service == :delivery and billed.any(paid => @lacks_hold(row, paid)))
}

// A pass may give any plan, and a row on an unlisted plan may have rules of its own.
fn Policy.is_unowed_or_on_wrong_plan(self, row: Row, service: Service, billed: [Row]) -> Bool {
  proved require is_in_date_order(billed)

  claim result == @is_unaccounted_for(row, service, billed)

  if not @plans.has(row.plan) { return false }
  account = @term_on(@today, billed) else return true
  not @passes.has(account.plan) and (row.plan != account.plan or not @includes(service, account))
}

// Whether this term has a day on hold, today or later, that the row doesn't.
fn Policy.lacks_hold(self, row: Row, paid: Row) -> Bool {
  away = @remaining_hold(paid.hold) else return false
  not (row.hold is some(held) and held.has(away.first) and held.has(away.last))
}

fn Policy.is_on_hold(self, row: Row) -> Bool { row.hold is some(hold) and hold.has(@today) }

// Days of grace count. A pass is free, but any other unlisted plan may include the service.
fn Policy.is_paid_for(self, day: Int, service: Service, billed: [Row]) -> Bool {
  proved require is_in_date_order(billed)

  claim result == (day <= end_of_calendar and @may_owe_on(day, service, billed))

  account = @term_on(day, billed) else return false
  if @plans.has(account.plan) { @includes(service, account) } else { not @passes.has(account.plan) }
}
