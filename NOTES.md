# Notes

## Open questions for the owner
SPEC.md leaves these open. Each is followed by what the program does today.
- **Is it a removal when a `start` replaces a row that would have ended later?** No, so it's sent
  whatever the limit. If billing has January, and access has only February to December, access gets
  January and its grace, and loses the rest until billing shows it. The alternatives are to keep the
  later last day, as a `change` does, or to ask a person.
- **Should the days of grace be added before they begin?** They aren't. A service that ends on
  billing's last day is left alone, so it lapses at midnight, and the reader is locked out until the
  next run starts it again. Extending it beforehand would close that gap, but would also correct
  readers who were about to renew.
- **Should `--date` be allowed without `--dry-run`?** It is, so a mistyped year sends that day's
  corrections, and only the removal limit stands in the way.
- **Is billing always right?** It's taken to be, and is never corrected. A reader on one of the
  desk's plans who has no billing row is stopped, so a free subscription needs a billing row too.
- **Is a move to a smaller plan a removal?** Only if it ends website access or delivery. A move from
  daily to Sunday delivery is a change, and the limit doesn't count it.
- **Does the limit count readers or stops?** Stops, in both systems together, so a reader who loses
  both counts twice.
- **When removals exceed the limit, do the other corrections still go?** Yes, so that paying readers
  aren't kept waiting.
- **Does a vacation hold lengthen the paid term?** No. Billing's last day is taken to include any
  credit.

## Rules that must always hold
1. If an export fails, lacks its closing count or goes out of order, nothing is sent to any system.
2. No correction takes a service that their plan includes from a reader who has paid, or is in the
   grace period.
3. A paying reader who is locked out is let in, or goes to a person.
4. No correction sends papers to a reader who is on a vacation hold.
5. A subscriber with conflicting duplicates goes to a person, and gets no correction.
6. If removals exceed the desk's limit, none of them is sent.
7. A correction is only sent when it's needed, so once it's applied, it isn't sent again.
8. A signal or a timeout stops a command, and a signal keeps the next update from starting, even if
   nobody is reading what the program prints.

## Other rules
What's owed:
- A reader is owed their plan's services from billing's first day through its last day, and for
  `grace_days` more unless they've canceled.
- `start` is for a service that's owed and isn't running today. It runs through the last day owed.
  It replaces any row that would have started later, even one that would have ended later.
- `change` is for a running service that has the wrong plan, ends before billing's last day or lacks
  billing's hold. It keeps the first day, and never brings the last day forward.
- `stop` is for a service that's running today and isn't owed. A row that starts later, or that only
  ends too late, is left until that's so.
- A term that begins in the future is started by the first run on or after its first day.
- A hold pauses only delivery, and its past days are ignored. Delivery that isn't running isn't
  started during a hold.

What goes to a person:
- Any two different rows for one subscriber in one export conflict, even consecutive terms. The
  report shows the first two. Identical rows count as one, except in the closing count.
- A plan that desk.json doesn't list, unless its row has run out. So a staff pass is never stopped.
  A billing row only runs out after its days of grace.
- A service that's running before billing's term begins.
- A hold in delivery that billing lacks or dates differently, if the reader is owed delivery.
- A conflict holds back both services' corrections. The other cases hold back only their own.

Commands:
- A row that can't be read, or is over 1 MiB, makes its export bad. Blank lines are skipped, and a
  cell can't have a line break.
- Subscriber numbers are whole numbers, so 007 is 7, and is sent as 7.
- The first bad export stops the others, and then no report is printed.
- Access is updated first, and then delivery, even if access failed. An update with no corrections
  isn't run. What an update prints goes to standard error.
- The exports share one clock, since each waits for the others. A timeout names the one that was
  being waited for. An update's time includes any wait for standard error's reader.
- A command fails if it asks for the terminal, or leaves a process running for over a second.
- SIGINT, SIGTERM and SIGHUP stop the commands and all that they started, by SIGTERM and then SIGKILL.
  An update may be killed at once, so that it can't act on part of a batch. The program then ends by
  that signal, within 15 seconds even if it's stuck on a print. A signal in the instant before an
  update starts interrupts that update.
- desk.json can't be a link to a file outside the folder.
- A dry run takes no lock, so it can run beside a real one.
