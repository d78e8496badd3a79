# Notes

## Open questions for the owner
- **Does rule 2 cover a payment that no run has seen yet?** It's taken not to. A reader who renews
  after the run on their last day owed, counting grace, may lapse at midnight until the next run
  starts them again. Preventing that would mean giving every reader a day that isn't owed.

## Rules that must always hold
1. If an export fails, lacks its closing count or goes out of order, nothing is sent to any system.
2. If it's run every day and its corrections are applied, a reader who has paid or is in grace never
   loses a running service that their plan includes, unless their case was listed for a person.
   No correction takes a service that their plan includes from a reader who has paid, or is in the
   grace period.
3. A paying reader who is locked out is let in, or goes to a person.
4. No correction sends papers to a reader who is on a vacation hold.
5. A subscriber with conflicting duplicates goes to a person, and gets no correction.
6. If removals exceed the desk's limit, none of them is sent.
7. A correction is only sent when it's needed, so once it's applied, it isn't sent again.
8. A signal or a timeout stops a command, and a signal keeps the next update from starting, even if
   nobody is reading what the program prints.
9. Only a `stop` takes days off the end of a row, whether that row is running or still to come.
10. A run with `--date` sends nothing unless it has `--send`.

## Other rules
What's owed:
- Billing is always right, and is never corrected. A reader on one of the desk's plans who has no
  billing row is stopped, so a free subscription needs a billing row too.
- A reader is owed their plan's services from billing's first day through its last day, and for
  `grace_days` more unless they've canceled.
- `start` is for a service that's owed and isn't running today. It has billing's plan and first
  day, and runs through the later of the last day owed and the last day of the row that it replaces,
  whatever listed plan that row had, and even across a gap. If the extra days turn out not to be
  owed, an ordinary `stop` ends them when they come.
- `change` is for a running service that has the wrong plan, ends before billing's last day or lacks
  billing's hold. It's also for one whose last day is today or tomorrow, and is before the last day
  owed. A row that lacks only days of grace, and ends after tomorrow, is left alone.
- A `change` keeps the first day, and runs through the later of the last day owed and the row's own.
- `stop` is for a service that's running today and isn't owed. A row that starts later, or that only
  ends too late, is left until that's so.
- A term that begins in the future is started by the first run on or after its first day.
- A hold pauses only delivery, and its past days are ignored. Delivery that isn't running isn't
  started during a hold.
- A hold doesn't lengthen the term. Billing's last day includes any credit.

What the limit counts:
- It counts stops, in both systems together, so a reader who loses both counts twice.
- A move to a smaller plan is a removal only where it ends website access or delivery. A move from
  daily to Sunday delivery is a `change`.
- When the limit is exceeded, the other corrections still go.

What goes to a person:
- Any two different rows for one subscriber in one export conflict, even consecutive terms. The
  report shows the first two. Identical rows count as one, except in the closing count.
- A plan that desk.json doesn't list, unless its row has run out. So a staff pass is never stopped.
  A billing row only runs out after its days of grace.
- A service that's running before billing's term begins.
- A hold in delivery that billing lacks or dates differently, if the reader is owed delivery.
- A conflict holds back both services' corrections. The other cases hold back only their own.

Commands:
- A row that can't be read, or is over 1 MiB, makes its export bad. Blank lines are skipped, and a
  cell can't have a line break.
- Subscriber numbers are whole numbers, so 007 is 7, and is sent as 7.
- The first bad export stops the others, and then no report is printed.
- Access is updated first, and then delivery, even if access failed. An update with no corrections
  isn't run. What an update prints goes to standard error.
- The exports share one clock, since each waits for the others. A timeout names the one that was
  being waited for. An update's time includes any wait for standard error's reader.
- A command fails if it asks for the terminal, or leaves a process running for over a second.
- SIGINT, SIGTERM and SIGHUP stop the commands and all that they started, by SIGTERM and then SIGKILL.
  An update may be killed at once, so that it can't act on part of a batch. The program then ends by
  that signal, within 15 seconds even if it's stuck on a print. A signal in the instant before an
  update starts interrupts that update.
- desk.json can't be a link to a file outside the folder.
- `--date`, even with today's date, needs `--dry-run` or `--send`, and no run may have both. Otherwise
  no command is run, no report is printed, and it exits with 2 and a message that names both.
- A dry run takes no lock, so it can run beside a real one.
