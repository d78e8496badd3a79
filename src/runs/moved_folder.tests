// A desk whose folder is moved during a run.
import exec { Script }
import io
import tasks
import server/scenarios { wait }
import ../main { at_the_desk, run, set_command, set_rows, starts }
import ../model { Effects }

with scenarios

const withheld =
  "who-gets-the-paper: desk was moved or replaced; no corrections were sent to delivery\n"

// Runs the program for a reader who has paid and has no delivery. The folder moves after a minute.
fn run_and_move_the_desk() -> Effects {
  set_rows("billing", ["1,daily,2027-01-01,2027-01-31,,,active"])
  set_rows("delivery", [])
  (seen, _) = tasks.all(
    () => run(),
    () => {
      wait(1m)
      scenarios.main_host().run_function(() => io.rename("desk", "moved"))
    },
  )

  seen
}

test "a move during the exports exits with 3, since an update that wasn't needed never started" {
  at_the_desk(() => {
    rows = "1,daily,2027-01-01,2027-01-31\nEND,1\n"
    set_command("access", Script { steps: [:stdout(rows), :sleep(10m)] })
    expect run_and_move_the_desk() == Effects {
      exit_code: 3,
      report: model.as_lines(["Corrections:", starts[1]]),
      messages: withheld,
      commands_started: 3,
    }
  })
}

test "a move during the first update withholds the second, and exits with 4" {
  at_the_desk(() => {
    set_rows("access", [])
    set_command("update-access", Script { steps: [:read_to_end, :sleep(10m)] })
    expect run_and_move_the_desk() == Effects {
      exit_code: 4,
      report: model.as_lines(["Corrections:"] + starts),
      messages: "who-gets-the-paper: sent 1 correction to access\n" + withheld,
      commands_started: 4,
      to_access: "start,1,daily,2027-01-01,2027-02-14\nEND,1\n",
    }
  })
}
