# Notes

## Rules that must always hold
1. If an export fails, lacks its closing count or goes out of order, nothing is sent to any system.
   That includes a failure in any stage of its pipeline, unless the command handles it.
2. A reader who has paid, or is in grace, gets each service that their plan includes, or is listed for
   a person. No correction takes such a service away. If they're locked out, they're let in or listed,
   and with daily runs whose corrections are applied, it never lapses unlisted. This doesn't cover a
   payment that no run has seen: a reader who renews after the run on their last day owed may lapse at
   midnight, until the next run.
3. No correction sends papers to a reader who is on a vacation hold, and no pass hides that papers are
   going to a reader whom billing has on hold.
4. A subscriber with conflicting duplicates goes to a person, and gets no correction.
5. If removals exceed the desk's limit, none of them is sent.
6. A correction is only sent when it's needed, so once it's applied, it isn't sent again.
7. Only a `stop` takes days off the end of a row, whether that row is running or still to come.
8. Paying ahead adds no `stop` to today's run. But a smaller plan ends the old one's grace when it
   begins, and can bring a `stop` then.
9. The order of a reader's billing rows never changes what's sent, or whether they go to a person.
10. Naming passes never changes what's sent, how many removals are counted, or what's reported of a
    reader who has no row on a pass.
11. A run with `--date`, even today's, sends nothing unless it has `--send`. A date with neither that
    nor `--dry-run` is refused, and so is any run with both. It then runs no command, prints no report,
    and exits with 2 and a message that names both options.
12. A signal or a timeout stops a command, and a signal keeps the next update from starting, even if
    nobody is reading what the program prints.
13. No update starts after a print that took longer than the timeout.
14. Corrections go only to the desk whose exports called for them. A command runs in the folder whose
    settings were read, or not at all.
15. A run says that the settings or the folder were replaced only if they were.
16. A single byte-order mark at the start of the settings changes nothing that a run does.

## Other rules
### What's owed
- A reader on one of the desk's plans who has no billing row is stopped, so a free subscription to
  such a plan needs a billing row too.
- Each day belongs to the latest term that has begun by then. That term's services are owed through
  its last day, and for `grace_days` more unless it's canceled. So grace ends when the next term begins.
- The *current term* is today's, if it's paid for or in grace today. Otherwise it's the next to come,
  or failing that the last.
- A service that's owed today has a *stretch*: the unbroken days on which it's owed, across terms and
  grace. The stretch's end is the *last day owed*.
- A service is *running* if its row's days include today, even while it's on hold.

### Corrections
- `start` is for a service that's owed and isn't running. It has the current term's plan and first
  day, and runs through the later of the last day owed and the last day of the row that it replaces,
  whatever listed plan that row had, and even across a gap. If the extra days turn out not to be
  owed, an ordinary `stop` ends them when they come.
- A term that begins in the future is started by the first run on or after its first day.
- `change` is for a running service that has the wrong plan, ends before the stretch's last term does
  or lacks billing's hold. It's also for one whose last day is today or tomorrow, and is before the last
  day owed. A row that lacks only days of grace, and ends after tomorrow, is left alone.
- A `change` keeps the first day, and runs through the later of the last day owed and the row's own.
  It has the current term's plan, so a new plan arrives by a `change` on its own first day.
- `stop` is for a service that's running and isn't owed. A row that starts later, or that only ends
  too late, is left until that's so.

### Vacation holds
- A hold pauses only delivery, and its past days are ignored. Delivery that isn't running isn't
  started during a hold.
- A hold on any term counts, even a past term. Those that aren't over are joined where they overlap
  or have no day between them. If one hold results, it's billing's hold.
- A hold doesn't lengthen the term. Billing's last day includes any credit.

### The removal limit
- It counts stops, in both systems together, so a reader who loses both counts twice. A move from
  daily to Sunday delivery is a `change`, and doesn't count.

### What goes to a person
- Any two different rows for one subscriber in one export conflict, even consecutive terms. The
  report shows the first two. Identical rows count as one, except in the closing count.
- But with `renewals`, two different billing rows conflict only if their terms share a day, even a past
  one. The report takes the first row that conflicts with an earlier one, and shows the first row that
  it conflicts with, and then it.
- A plan that desk.json doesn't list, unless its row has run out. So a staff pass is never stopped.
  A billing row only runs out after its days of grace, or when the next term begins. This is the first
  reason given: the service's own plan, or else billing's earliest.
- A running service that isn't owed today, if a term to come includes it. If the current term is still
  to come, any running service, whatever that term includes.
- A hold in delivery that billing lacks or dates differently, or several holds in billing that don't
  join, if the reader is owed delivery today.
- A case that isn't a conflict holds back only its own service's correction.

### Passes
- A case is about a pass if its reason is "the desk has no plan called X", and X is in `passes`. One
  that's left out of the report still holds back its service's correction, and no other reason is
  given in its place.
- README.md says when such a case is listed anyway. There, a service is *about to lapse* if it's
  running, its last day is today or tomorrow, and the reader has paid for the day after that. Tomorrow
  counts so that one failed run does no harm.
- For that and for a lockout, days of grace count as paid for. A term on a pass doesn't. A term on any
  other unlisted plan counts for both services, since it may include either.
- A name that's given twice counts once. If `passes` isn't a list of names, as with `null` or `[""]`,
  it's a bad setting. The message for that, or for a pass that's one of the desk's plans, names `passes`.

### The report
- After "billing has" come the current term, all later terms, and any earlier one whose hold isn't
  over, in date order and joined by ", then ".

### Exports
- A row that can't be read, or is over 1 MiB, makes its export bad. Blank lines are skipped, and a
  cell can't have a line break.
- Subscriber numbers are whole numbers, so 007 is 7, and is sent as 7.
- The first bad export stops the others, and then no report is printed.

### Updates
- Access is updated first, and then delivery, even if access failed. An update with no corrections
  isn't run. What an update prints goes to standard error.

### Timeouts and signals
- The exports share one clock, since each waits for the others. A timeout names the one that was
  being waited for. An update's time includes any wait for standard error's reader.
- A late report makes it exit with 3 even if there was nothing to send. The report is still printed whole.
- If the message about access's update waits for its reader for longer than the timeout, and delivery
  has corrections, they aren't sent. It says so, and exits with 4.
- A command fails if it asks for the terminal, or leaves a process running for over a second.
- SIGINT, SIGTERM and SIGHUP stop the commands and all that they started, by SIGTERM and then SIGKILL.
  An update may be killed at once, so that it can't act on part of a batch. The program then ends by
  that signal, within 15 seconds even if it's stuck on a print. A signal in the instant before an
  update starts interrupts that update.

### The folder and its settings
- The desk is the folder that the name leads to as the run begins. If other settings take the place of
  its own in the instant that they're read, no command is run.
- If the disk fails while the settings are checked against the open folder, no command is run, and it
  gives the disk's error and exits with 3.
- Whether the folder has moved is only checked just before an update, so a move doesn't affect a run
  that has nothing left to send.
- desk.json can't be a named pipe, or a link to a file outside the folder.
