// Whole newspapers, compared with the plain version in model.tests.
import random
import server/scenarios
import ../main { at_the_desk, run, set_newspaper }
import ../model { Effects, Newspaper }
import ./newspapers { large_newspaper, renewing_newspaper }

with scenarios

// Tries a limit that the removals exceed by one, one that they just meet, and one with room left.
fn expect_to_match_model(paper: Newspaper) {
  limit = max(paper.removals() + each(-1, 0, 1), 0)
  at_the_desk(() => {
    set_newspaper(paper, limit)
    expect run() == paper.effects(limit)
  })
}

fn without_conflicting_rows(effects: Effects) -> Effects {
  lines = effects.report.lines().map(line => line.cut_text("billing: conflicting duplicates").0)
  Effects { ..effects, report: lines.join("\n") }
}

fn without_staff_cases(effects: Effects) -> Effects {
  lines = effects.report.lines().filter(line => not line.contains("no plan called staff"))
  Effects { ..effects, report: lines.join("\n") }
}

test "the report, the exit code and both updates' input match the model's" (paper: Newspaper) {
  expect_to_match_model(paper)
}

test "a large newspaper, with every kind of finding, matches the model" {
  paper = large_newspaper()
  report = paper.effects(0).report
  for service in ["access", "delivery"] {
    for kind in ["start", "change", "stop", "the desk has no", "it's running", "conflicting"] {
      expect report.contains("{service}: {kind}")
    }
  }

  expect report.contains("delivery: the vacation") and report.contains("billing: conflicting")
  expect_to_match_model(paper)
}

test "a newspaper whose readers renew matches the model" {
  paper = renewing_newspaper(each(1, 2, 3, 4, 5, 6))
  renewed = paper.effects(0).report.lines().filter(line => line.contains(", then ")).join("\n")
  for kind in ["start", "change", "stop", "the desk has no", "it's running", "the vacation"] {
    expect renewed.contains("delivery: {kind}")
  }

  expect_to_match_model(paper)
}

test "the order of a reader's billing rows changes only which two a conflict shows" {
  var paper = renewing_newspaper(each(1, 2, 3)), rng = random.new(7)
  paper.has_pass = each(false, true)
  limit = paper.removals()
  expected = without_conflicting_rows(paper.effects(limit))
  for edit reader in paper.readers {
    if reader.billing.take() is some(row) { reader.other_terms.push(row) }
    if reader.extra is some((:billing, row)) { reader.other_terms.push(row) }
    rng.shuffle(edit reader.other_terms)
  }

  at_the_desk(() => {
    set_newspaper(paper, limit)
    expect without_conflicting_rows(run()) == expected
  })
}

test "allowing renewals makes no difference to readers with only one term" {
  var paper = Newspaper { ..large_newspaper(), has_pass: each(false, true) }
  paper.readers.retain(reader => reader.extra is not some((:billing, _)))
  limit = paper.removals()
  at_the_desk(() => {
    set_newspaper(Newspaper { ..paper, renewals: each(false, true) }, limit)
    expect run() == paper.effects(limit)
  })
}

test "a newspaper with a pass matches the model, with or without renewals" {
  plain = each(large_newspaper(), renewing_newspaper(1), renewing_newspaper(2))
  paper = Newspaper { ..plain, has_pass: true }
  reason = "the desk has no plan called staff"
  expect 0 < paper.effects(0).report.count(reason) < plain.effects(0).report.count(reason)
  expect_to_match_model(paper)
}

test "naming a pass changes nothing that's sent or counted, and no line about anything else" {
  plain = each(large_newspaper(), renewing_newspaper(3))
  limit = plain.removals() - each(0, 1)
  at_the_desk(() => {
    set_newspaper(Newspaper { ..plain, has_pass: true }, limit)
    expect without_staff_cases(run()) == without_staff_cases(plain.effects(limit))
  })
}
