// Timeouts and signals.
import exec { Script }
import server/scenarios { start_command, wait }
import ../main { access, arguments, at_the_desk, nothing_sent, run, set_command, set_newspaper }
import ../model { Book, DrawnRow, Newspaper, Reader }

with scenarios

test "an export that outlasts the timeout prevents all corrections" {
  at_the_desk(() => {
    set_command("access", Script { steps: [:sleep(24h)], ignores_signals: true })
    expect run("{arguments} --timeout 1m") == nothing_sent("the access export failed: it timed out")
  })
}

test "with no --timeout, an export that hangs is stopped after two hours, and the next run goes ahead" {
  at_the_desk(() => {
    Exec.register_once("/bin/bash", Script { steps: [:sleep(1000h)] }, ["access"])
    stuck = start_command(arguments)
    expect stuck.wait_for_exit(2h - 1s) is none and stuck.wait_for_exit(5s) == 3
    expect stuck.stderr().contains("the access export failed: it timed out")
    expect run().exit_code == 0
  })
}

test "whichever command hangs, the folder is free again once the timeout has passed" {
  hung = each("billing", "access", "delivery", "update-access", "update-delivery")
  (option, timeout) = each(("", 2h), (" --timeout 1m", 1m), (" --timeout 5h", 5h))
  at_the_desk(() => {
    script = Script { steps: [:sleep(1000h)], ignores_signals: each(false, true) }
    Exec.register_once("/bin/bash", script, [hung])
    stuck = start_command(arguments + option)
    expect stuck.wait_for_exit(timeout - 1s) is none and run().exit_code == 2
    expect stuck.wait_for_exit(5s) == if hung.starts_with("update") { 4 } else { 3 }
    expect run().exit_code == 0
  })
}

// Each export is far longer than a pipe holds, so the others can't finish while one hangs.
test "wherever an export hangs, the timeout names that export, and comes on time" {
  hung = each(Book.all)
  lines_before_hang = each(0, 1, 5000, 10_000, 10_001)
  is_slow_to_stop = each(false, true)
  paid = DrawnRow { plan: :daily, term: (0, 3), hold: none, is_canceled: false }
  reader = Reader { billing: paid, access: paid, delivery: paid, again: none, extra: none }
  paper = Newspaper { readers: List.filled(10_000, reader), grace: 0 }
  at_the_desk(() => {
    set_newspaper(paper, 0)
    whole = model.with_count(paper.rows(hung))
    text = whole.lines()[..lines_before_hang].map(line => "{line}\n").join("")
    set_command(hung.name, Script {
      steps: [:stdout(text), :sleep(24h)],
      ignores_signals: is_slow_to_stop,
    })

    started = Clock.monotonic()
    expect run("{arguments} --timeout 1m") == nothing_sent("the {hung} export failed: it timed out")
    expect 1m <= Clock.monotonic() - started <= 1m + 5s
  })
}

test "a signal during the exports stops them, and nothing is sent" {
  at_the_desk(() => {
    set_command("access", Script { steps: [:stdout(access), :sleep(1h)] })
    process = start_command(arguments)
    wait(1m)
    process.signal(:int)
    expect process.wait_for_exit(1m) == 130
    expect process.stderr() == "who-gets-the-paper: interrupted; no corrections were sent\n"
    expect Exec.calls.size == 3 and Exec.signals.has(:term)
  })
}
