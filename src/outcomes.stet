// The ways that a run can end. README.md tells the desk what each exit code means.

pub table Outcome | exit_code: u8 {
  settled         | 0
  needs_person    | 1
  not_started     | 2
  nothing_sent    | 3
  update_failed   | 4
}
