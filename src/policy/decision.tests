test "a service that covers the paid term is left alone" {
  current = row("daily", each(10, 50, 100), each(200, 214, end_of_calendar))
  expect desk.decide(each(Service.all), [row("daily", 50, 200)], current) == :leave
}

test "a paying reader who is locked out is started, through the grace period" {
  current: Row? = each(none, row("daily", 0, 99), row("daily", 101, 200), row("retired", 0, 99))
  expect desk.decide(each(Service.all), [row("daily", 100, 200)], current)
    == :correct(:start, row("daily", 100, 214))
}

test "a start keeps a later row's last day, whatever its plan, and even across a gap" {
  last = each(215, 300, end_of_calendar)
  later = row(each("daily", "sunday", "digital"), each(101, last), last)
  expect desk.decide(each(Service.all), [row("daily", 50, 200)], later)
    == :correct(:start, row("daily", 50, last))
}

test "the days that a start kept are ended by a stop, once they come and aren't owed" {
  billed = row("daily", 50, 200)
  started = row("daily", 50, 400)
  expect desk.decide(:access, [billed], row("daily", 300, 400)) == :correct(:start, started)
  expect Policy { ..desk, today: 214 }.decide(:access, [billed], started) == :leave
  expect Policy { ..desk, today: 215 }.decide(:access, [billed], started)
    == :correct(:stop, started)
}

test "a term with no end stays that way" {
  lifetime = row("daily", 0, end_of_calendar)
  expect desk.decide(:access, [lifetime], none) == :correct(:start, lifetime)
}

test "a wrong plan or an early end is changed, and a late end is kept" {
  billed = row("daily", 50, 200)
  expect desk.decide(:access, [billed], row("daily", 0, 199))
    == :correct(:change, row("daily", 0, 214))
  expect desk.decide(:access, [billed], row("sunday", 0, 300))
    == :correct(:change, row("daily", 0, 300))
}

test "a service lasts through the last day of grace, and no longer" {
  running = row("daily", 0, 500)
  expect desk.decide(:access, [row("daily", 0, 86)], running) == :leave
  expect desk.decide(:access, [row("daily", 0, 86)], row("daily", 0, 86))
    == :correct(:start, row("daily", 0, 100))
  expect desk.decide(:access, [row("daily", 0, 85)], running) == :correct(:stop, running)
  expect desk.decide(:access, [row("daily", 0, 85)], row("daily", 0, 99)) == :leave
}

test "grace is added to a service that ends today or tomorrow, even partway through the grace" {
  paid_through = each(88, 95, 100)
  running = row("daily", 0, each(100, 101))
  expect desk.decide(each(Service.all), [row("daily", 50, paid_through)], running)
    == :correct(:change, row("daily", 0, paid_through + 14))
}

test "a service that lacks only grace, and ends after tomorrow, is left alone" {
  billed = row("daily", 50, each(95, 102))
  expect desk.decide(each(Service.all), [billed], row("daily", 0, 102)) == :leave
}

test "a service that's about to end is left alone if no later day is owed" {
  last = each(100, 101)
  running = row("daily", 0, last)
  expect desk.decide(:access, [row("daily", 0, last - 14)], running) == :leave
  expect desk.decide(:access, [running.canceled()], running) == :leave
  expect Policy { ..desk, grace_days: 0 }.decide(:access, [running], running) == :leave
}

test "grace stops at the end of the calendar" {
  eve = Policy { ..desk, today: end_of_calendar - 1 }
  almost = row("daily", 0, end_of_calendar - 1)
  lifetime = row("daily", 0, end_of_calendar)
  expect eve.decide(:access, [almost], almost) == :correct(:change, lifetime)
  expect each(eve, Policy { ..desk, today: end_of_calendar }).decide(:access, [lifetime], lifetime)
    == :leave
}

test "a reader who canceled gets what they paid for, and no grace" {
  running = row("daily", 0, 500)
  expect desk.decide(:access, [row("daily", 0, 100).canceled()], running) == :leave
  expect desk.decide(:access, [row("daily", 0, 99).canceled()], running) == :correct(:stop, running)
}

test "a start or a change for a reader who canceled ends on the last day that they paid for" {
  canceled = row("daily", 50, 200).canceled()
  service = each(Service.all)
  expect desk.decide(service, [canceled], none) == :correct(:start, row("daily", 50, 200))
  expect desk.decide(service, [canceled], row("sunday", 0, 150))
    == :correct(:change, row("daily", 0, 200))
}

test "a service that billing doesn't cover is stopped" {
  running = row("daily", 0, 500)
  expect desk.decide(:delivery, [], running) == :correct(:stop, running)
  expect desk.decide(:delivery, [row("digital", 0, 200)], running) == :correct(:stop, running)
  expect desk.decide(:delivery, [row("digital", 0, 200)], none) == :leave
}

test "a vacation hold pauses delivery, but not access" {
  away = row("daily", 0, 200).held(95, 100)
  expect desk.decide(:delivery, [away], none) == :leave
  expect desk.decide(:delivery, [away], away.held(each(90, 95, 100), 100)) == :leave
  expect desk.decide(:delivery, [away], row("daily", 0, 200))
    == :correct(:change, row("daily", 0, 214).held(95, 100))
  expect desk.decide(:access, [away], none) == :correct(:start, row("daily", 0, 214))
}

test "a hold that's to come is passed on, and one that's over is ignored" {
  paid = row("daily", 0, 200)
  expect desk.decide(:delivery, [paid.held(101, 110)], none)
    == :correct(:start, row("daily", 0, 214).held(101, 110))
  expect desk.decide(:delivery, [paid.held(90, 99)], none) == :correct(:start, row("daily", 0, 214))
  expect desk.decide(:delivery, [paid.held(90, 99)], paid.held(10, 20)) == :leave
}

test "a hold that only delivery knows of goes to a person, even if delivery has run out" {
  paid = row("daily", 0, 200)
  current = row("daily", 0, each(99, 200)).held(95, 105)
  expect desk.decide(:delivery, [each(paid, paid.held(95, 104))], current) == :refer(:unclear_holds)
}

test "an unknown plan, or a service ahead of its term, goes to a person" {
  running = row("daily", 0, 500)
  expect desk.decide(:access, [], row("staff", 0, 500)) == :refer(:unknown_plan("staff"))
  expect desk.decide(:access, [row("promo", 0, 200)], running) == :refer(:unknown_plan("promo"))
  expect desk.decide(:access, [row("daily", 101, 200)], running) == :refer(:runs_before_term)
  expect desk.decide(:access, [row("daily", 101, 200)], none) == :leave
}

test "an unknown plan goes to a person from before its first day through its last" {
  pass = each(row("staff", 0, 100), row("staff", 100, 100), row("staff", 101, 200))
  expect desk.decide(:access, [], pass) == :refer(:unknown_plan("staff"))
  expect desk.decide(:access, [pass], none) == :refer(:unknown_plan("staff"))
}

test "an unknown plan is ignored once it has run out, which in billing is after its grace" {
  running = row("daily", 0, 500)
  expect desk.decide(:access, [], row("staff", 0, 99)) == :leave
  expect desk.decide(:access, [row("promo", 0, 86)], running) == :refer(:unknown_plan("promo"))
  expect desk.decide(:access, [row("promo", 0, 85)], running) == :correct(:stop, running)
}

test "a row is changed if it ends before the stretch's last term, but not just for that term's grace" {
  billed = [
    row("daily", 0, 49),
    row("daily", 50, 120),
    row("daily", 121, 150),
    row("daily", 151, 200),
  ]
  service = each(Service.all)
  expect desk.decide(service, billed, none) == :correct(:start, row("daily", 50, 214))
  expect desk.decide(service, billed, row("daily", 0, each(120, 199)))
    == :correct(:change, row("daily", 0, 214))
  expect desk.decide(service, billed, row("daily", 0, 200)) == :leave
}

test "grace fills a gap that's no longer than it, unless the term before was canceled" {
  paid = row("daily", 50, 120)
  expect desk.decide(:access, [paid, row("daily", 135, 200)], none)
    == :correct(:start, row("daily", 50, 214))
  expect desk.decide(:access, [paid, row("daily", 136, 200)], none)
    == :correct(:start, row("daily", 50, 134))
  expect desk.decide(:access, [paid.canceled(), row("daily", 121, 200)], none)
    == :correct(:start, row("daily", 50, 214))
  expect desk.decide(:access, [paid.canceled(), row("daily", 122, 200)], none)
    == :correct(:start, paid)
}

test "grace ends when the next term begins, and doesn't come back after it" {
  running = row("daily", 0, 500)
  expect desk.decide(:delivery, [row("daily", 50, 95), row("digital", 103, 200)], none)
    == :correct(:start, row("daily", 50, 102))
  expect desk.decide(:delivery, [row("daily", 50, 95), row("digital", 100, 200)], running)
    == :correct(:stop, running)
  expect desk.decide(:access, [row("daily", 50, 95), row("daily", 96, 99).canceled()], running)
    == :correct(:stop, running)
}

test "a new plan arrives on its own first day" {
  billed = [row("daily", 50, 100), row("sunday", 101, 200)]
  extended = row("daily", 50, 214)
  expect desk.decide(:delivery, billed, billed[0]) == :correct(:change, extended)
  expect Policy { ..desk, today: 101 }.decide(:delivery, billed, extended)
    == :correct(:change, row("sunday", 50, 214))
}

test "a service that any term to come includes isn't stopped, or started early" {
  digital = [row("digital", 50, 120), row("digital", 121, 150)]
  upgraded = [digital[0], digital[1], row("daily", 900, 999)]
  running = row("daily", 0, 500)
  expect desk.decide(:delivery, digital, running) == :correct(:stop, running)
  expect desk.decide(:delivery, upgraded, running) == :refer(:runs_before_term)
  expect desk.decide(:delivery, upgraded, none) == :leave
}

test "between terms, a running service goes to a person even if the next term lacks it" {
  billed = [row("daily", 0, 50), row("digital", 121, 150)]
  expect desk.decide(each(Service.all), billed, row("daily", 0, 500)) == :refer(:runs_before_term)
}

test "the unknown plan that's named is the service's own, or else the earliest that hasn't run out" {
  billed = [
    row("trial", 0, 95),
    row("daily", 96, 120),
    row("student", 300, 399),
    row("gift", 400, 499),
  ]
  expect desk.decide(:access, billed, row("staff", 0, 500)) == :refer(:unknown_plan("staff"))
  expect desk.decide(:access, billed, none) == :refer(:unknown_plan("student"))
  expect desk.decide(:access, billed[..2], none) == :correct(:start, row("daily", 96, 134))
}

test "a hold on a past term counts until it's over" {
  billed = [row("daily", 0, 49).held(40, 100), row("daily", 50, 200)]
  expect desk.decide(:delivery, billed, none) == :leave
  expect desk.decide(:delivery, billed, billed[1])
    == :correct(:change, row("daily", 50, 214).held(40, 100))
  expect Policy { ..desk, today: 101 }.decide(:delivery, billed, billed[1]) == :leave
}

test "holds that touch or overlap are joined, whichever terms they're on" {
  billed = [
    row("daily", 0, 9).held(131, 140),
    row("daily", 10, 49).held(111, 112),
    row("daily", 50, 149).held(each(115, 121), 130),
    row("daily", 150, 200).held(110, 120),
  ]

  expect desk.decide(:delivery, billed, none)
    == :correct(:start, row("daily", 50, 214).held(110, 140))
}

test "a hold that's over isn't joined to the next, and its ending calls for no correction" {
  billed = [row("daily", 0, 99).held(90, 99), row("daily", 100, 200).held(100, 110)]
  running = row("daily", 0, 214)
  expect desk.decide(:delivery, billed, running) == :correct(:change, running.held(100, 110))
  expect desk.decide(:delivery, billed, running.held(90, 110)) == :leave
}

test "holds with a day between them send delivery to a person, but only if it's owed today" {
  plan = each("daily", "digital")
  billed = [row(plan, 50, 120).held(110, 120), row(plan, 121, 200).held(122, 130)]
  running = row(plan, 50, 200)
  expect desk.decide(:access, billed, running) == :leave
  expect desk.decide(:delivery, billed, running)
    == if plan == "daily" { :refer(:unclear_holds) } else { :correct(:stop, running) }
}
