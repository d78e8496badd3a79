// Proves what the rules guarantee together, beyond what any one call claims.
part of policy

// Once a correction is applied, another run that day finds nothing more for that service.
pub proof fn one_correction_is_enough(
  policy: Policy,
  service: Service,
  billed: [Row],
  current: Row?,
) {
  require is_in_date_order(billed)

  claim match policy.decide(service, billed, current) {
    :correct(:stop, _) => policy.decide(service, billed, none) is :leave
    :correct(_, row) => policy.decide(service, billed, row) is :leave
    :leave | :refer(_) => true
  }
}

// Unless it goes to a person, a running service is left running on each of the next two days on
// which it's owed, short of a break in today's stretch. So the next run always finds it running,
// even if the one in between has failed. A case only counts as going to a person if it's reported.
pub proof fn no_service_lapses_between_runs(
  policy: Policy,
  service: Service,
  billed: [Row],
  current: Row,
  day: Day,
) {
  require is_in_date_order(billed)
  require runs_on(policy.today, current)
  require policy.today <= day <= policy.today + 2
  require policy.owes_on(day, service, billed)
  require if policy.owes(service, billed) { policy.owes_through(day, service, billed) }

  claim if policy.decide(service, billed, current) returns verdict {
    match verdict {
      :leave => runs_on(day, current)
      :correct(action, row) => action != :stop and runs_on(day, row)
      :refer(doubt) => policy.is_reported(doubt, service, billed, current)
        or runs_on(day, current)
        or not (policy.owes(service, billed)
          or policy.owes_on(current.term.last + 1, service, billed))
    }
  }
}

// A paying reader who is locked out is let in, or is in the report, whatever passes the desk names.
pub proof fn no_lockout_goes_unseen(
  policy: Policy,
  service: Service,
  billed: [Row],
  current: Row?,
) {
  require is_in_date_order(billed)
  require policy.owes(service, billed) and policy.is_unserved(service, billed, current)

  claim if policy.decide(service, billed, current) returns verdict {
    match verdict {
      :leave => false
      :correct(action, row) => action != :stop and not policy.is_unserved(service, billed, row)
      :refer(doubt) => policy.is_reported(doubt, service, billed, current)
    }
  }
}

// If delivery is running and lacks a day of billing's hold, it's stopped, or given that day, or is
// in the report, whatever passes the desk names.
pub proof fn no_missing_hold_goes_unseen(policy: Policy, billed: [Row], current: Row, day: Day) {
  require is_in_date_order(billed) and runs_on(policy.today, current)
  require day >= policy.today and policy.is_away_on(day, billed) and not is_held_on(day, current)

  claim if policy.decide(:delivery, billed, current) returns verdict {
    match verdict {
      :leave => false
      :correct(action, row) => action == :stop or is_held_on(day, row)
      :refer(doubt) => policy.is_reported(doubt, :delivery, billed, current)
    }
  }
}

// Unless a pass applies today, a running service that's neither corrected nor in the report is
// owed, and is on the plan that was paid for.
pub proof fn no_wrong_service_goes_unseen(
  policy: Policy,
  service: Service,
  billed: [Row],
  current: Row,
) {
  require is_in_date_order(billed) and runs_on(policy.today, current)
  require not policy.passes.has(current.plan)
  require every paid in billed {
    if policy.covers(policy.today, paid, billed) { not policy.passes.has(paid.plan) }
  }

  spec is_right = policy.owes(service, billed) and every paid in billed {
    if policy.covers(policy.today, paid, billed) { current.plan == paid.plan }
  }

  claim if policy.decide(service, billed, current) returns verdict {
    match verdict {
      :leave => is_right
      :correct(_, _) => true
      :refer(doubt) => is_right or policy.is_reported(doubt, service, billed, current)
    }
  }
}

// A service that's stopped once a term to come is added would have been stopped without it.
pub proof fn paying_ahead_causes_no_stop(
  policy: Policy,
  service: Service,
  billed: [Row],
  added: Row,
  renewed: [Row],
  current: Row?,
) {
  require is_in_date_order(billed) and is_in_date_order(renewed)
  require added.term.first > policy.today
  require every row: Row { renewed.has(row) == (billed.has(row) or row == added) }

  claim if policy.decide(service, renewed, current) is :correct(:stop, _) {
    policy.decide(service, billed, current) is :correct(:stop, _)
  }

  prove every paid in billed { renewed.has(paid) }
  prove every paid in renewed { billed.has(paid) or paid == added }
  prove every paid: Row {
    policy.covers(policy.today, paid, billed) == policy.covers(policy.today, paid, renewed)
  }

  prove policy.owes(service, billed) == policy.owes(service, renewed)

  // If a doubt kept the service from being stopped, the added term doesn't settle it.
  prove every doubt: Doubt {
    if not policy.owes(service, billed) and policy.has_doubt(doubt, service, billed, current) {
      policy.has_doubt(doubt, service, renewed, current)
    }
  }
}
