fn is_listed(service: Service, billed: [Row], current: Row?) -> Bool {
  :refer(doubt) = desk.decide(service, billed, current) else panic("these rows are a case")
  Policy { ..desk, passes: ["staff", "library"] }.is_reported(doubt, service, billed, current)
}

test "a pass is left out if its holder hasn't paid for today, whether or not it's running" {
  billed: List<Row> = each(
    [],
    [row("daily", 0, 85)],
    [row("daily", 0, 99).canceled()],
    [row("library", 0, 200)],
    [row("daily", 0, 99), row("staff", 100, 200)],
    [row("daily", 103, 200)],
  )
  current = each(row("staff", 0, 100), row("staff", 0, 200), row("staff", 101, 200))
  expect not is_listed(each(Service.all), billed, current)
}

test "a case with any other reason is listed, even for someone who had a pass" {
  expect is_listed(:access, [], row(each("Staff", "staff ", "comp"), 0, 200))
  expect is_listed(:access, [row("staff", 0, 200)], row("comp", 0, 200))
  expect is_listed(:access, [row("staff", 0, 50), row("daily", 150, 200)], row("daily", 0, 200))
}

test "a pass that locks out a reader who has paid, or is in grace, is listed" {
  paid = row(each("daily", "student"), 0, each(86, 100, 200))
  expect is_listed(each(Service.all), [paid], row("staff", 101, 300))

  current: Row? = each(none, row("daily", 0, 99), row("daily", 101, 200))
  expect is_listed(:access, [row("daily", 100, 200), row("staff", 201, 300)], current)
}

test "nobody is locked out of a service that their plan lacks, or of delivery while they're away" {
  later = row("staff", 101, 300)
  expect not is_listed(:delivery, [row("digital", 0, 200)], later)

  away = row("daily", 0, 200).held(100, 100)
  expect not is_listed(:delivery, [away], later) and is_listed(:access, [away], later)
  expect is_listed(:delivery, [each(away.held(90, 99), away.held(101, 110))], later)
}

test "a pass that's on hold today locks out a paying reader, unless billing has them away too" {
  paid = row("daily", 0, 200)
  pass = row("staff", 0, 300)
  expect is_listed(:delivery, [paid], pass.held(100, 105))
  expect not is_listed(:delivery, [paid], pass.held(101, 105))
  expect not is_listed(:delivery, [paid.held(95, 100)], pass.held(100, 105))
}

test "a pass is listed on a service's last two days, if the reader has paid for the next" {
  last = each(100, 101, 102)
  is_close = last < 102
  pass = row("staff", 0, last)
  expect is_listed(:access, [row("daily", each(0, last + 1), 200)], pass) == is_close
  expect is_listed(:access, [row("daily", 0, last - 13)], pass) == is_close
  expect not is_listed(:access, [row("daily", 0, last - 14)], pass)
  expect not is_listed(:access, [row("daily", last + 2, 200)], pass)
  expect not is_listed(:delivery, [row("digital", 0, 200)], pass)

  running = row("daily", 0, last)
  expect is_listed(:access, [running, row("staff", last + 2, 300)], running) == is_close
  expect not is_listed(:access, [running, row("staff", last + 1, 300)], running)
}

test "a wrong plan is listed through today's term's grace, and then because nothing is owed" {
  pass = row("staff", 200, 300)
  last_paid = each(150, 86, 85)
  billed = [row("daily", 0, last_paid), pass]
  expect is_listed(:access, billed, row("sunday", 0, 150))
  expect is_listed(:access, billed, row("daily", 0, 150)) == (last_paid == 85)
  expect not is_listed(:access, billed, row("library", 0, 150))
}

test "a pass explains any plan through its own grace, and no longer" {
  last = each(100, 86, 85)
  billed = [row("staff", 0, last), row("staff", 200, 300)]
  expect is_listed(each(Service.all), billed, row("daily", 0, 150)) == (last == 85)
}

test "delivery has to have every remaining day of every term's hold, but access doesn't" {
  billed = [row("staff", 0, 49).held(90, 105), row("staff", 50, 200).held(120, 130)]
  running = row(each("staff", "daily"), 0, 200)
  expect not is_listed(:delivery, billed, running.held(100, each(130, 140)))
  expect is_listed(:delivery, billed, each(running, running.held(101, 130), running.held(90, 129)))
  expect not is_listed(:delivery, billed, row("staff", 101, 200))
  expect not is_listed(:access, billed, running)
}
