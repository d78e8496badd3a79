// Several runs at the same time.
import exec { Script }
import io
import server/scenarios { start_command, wait }
import ../main {
  Settings, arguments, at_the_desk, billing, dry_run_arguments, refused, run, set_command,
  set_settings,
}

with scenarios

// Puts a copy of the desk in its place.
fn replace_the_desk() {
  scenarios.main_host().run_function(() => io.rename("desk", "trial"))
  set_settings(Settings {})
}

test "while one run is sending, another is refused unless it's a dry run" {
  at_the_desk(() => {
    set_command("update-delivery", Script { steps: [:read_to_end, :sleep(10m)] })
    first = start_command(arguments)
    wait(1m)
    expect run() == refused("another run is using desk")
    expect run(dry_run_arguments).exit_code == 0
    expect first.wait_for_exit(1h) == 0
    expect Exec.calls.count(words => words.has("update-access")) == 1
  })
}

test "of three runs that start together, only one reads the exports and sends corrections" {
  at_the_desk(() => {
    set_command("billing", Script { steps: [:sleep(1m), :stdout(billing)] })
    runs = List.filled_by(3, _ => start_command(arguments))
    expect runs.filter_map(process => process.wait_for_exit(1h)).sorted() == [0, 2, 2]
    expect Exec.calls.size == 5
  })
}

test "once a desk is replaced, its run starts no update, and the new desk's run goes ahead" {
  (slow, exit_code, updates) = each(("billing", 3, 0), ("update-access", 4, 1))
  at_the_desk(() => {
    steps: List<exec.ScriptStep> = if updates == 0 { [:stdout(billing)] } else { [:read_to_end] }
    set_command(slow, Script { steps: steps + [:sleep(10m)] })
    first = start_command(arguments)
    wait(1m)
    replace_the_desk()
    second = start_command(arguments)
    expect first.wait_for_exit(1h) == exit_code and second.wait_for_exit(1h) == 0
    expect first.stderr().ends_with("was moved or replaced; no corrections were sent to delivery\n")
    expect Exec.calls.count(words => words.has("update-access")) == updates + 1
    expect Exec.calls.count(words => words.has("update-delivery")) == 1
  })
}
