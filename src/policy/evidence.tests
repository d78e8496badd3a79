test "the terms that are shown begin with today's, or else the next to come, or else the last" {
  billed = [row("daily", 0, 49), row("daily", 50, 99), row("daily", 200, 249)]
  (today, current) = each((-1, 0), (49, 0), (50, 1), (113, 1), (114, 2), (999, 2))
  expect Policy { ..desk, today }.terms_to_show(billed) == billed[current..]
  expect desk.terms_to_show([]) == []
}

test "an earlier term is shown while its hold isn't over" {
  billed = [
    row("daily", 0, 9).held(5, 100),
    row("daily", 10, 49).held(5, 99),
    row("daily", 50, 200),
  ]
  expect desk.terms_to_show(billed) == [billed[0], billed[2]]
}
