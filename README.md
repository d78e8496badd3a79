# Who Should Get the Paper

Runs a newspaper's billing, website access and home delivery exports together, and walks them by
subscriber number. Once all three have ended cleanly, it lists the corrections and the cases that
need a person, and pipes the corrections to the access and delivery update commands. It's for Linux.

    stet release -o out/who-gets-the-paper
    out/who-gets-the-paper example --date 2027-01-07 --dry-run

```
Corrections:
  1001 delivery: change (billing has daily 2026-07-01 to 2027-06-30; delivery has sunday 2026-07-01 to 2027-06-30)
  1002 access: start (billing has digital 2027-01-01 to 2027-01-31; access has nothing)
  1004 access: stop (billing has digital 2026-01-01 to 2026-11-30; access has digital 2026-01-01 to 2027-12-31)
For a person:
  1006 billing: conflicting duplicates (daily 2026-07-01 to 2027-06-30; sunday 2026-07-01 to 2027-06-30)
```

Without `--dry-run`, it sends the corrections, and without `--date`, it goes by today's local date.
Run it daily, soon after midnight. `--timeout 30m` limits each command's time.

| Exit code | Meaning |
|-|-|
| 0 | Done, and nothing needs a person |
| 1 | Done, and some cases or held removals need a person |
| 2 | Not started, because of a bad option or setting, or because another run is using the folder |
| 3 | Nothing was sent, because an export was bad, or the findings or the report couldn't be written |
| 4 | An update failed. The next run finds whatever is still wrong |

## Setting it up
The folder has a desk.json like [example/desk.json](example/desk.json), with the days of grace, the
removal limit, what each plan includes, and five commands, which `/bin/sh` runs in that folder.

**An export** prints CSV rows with no header, in numeric order of subscriber. It then prints `END,`
and the number of rows, and exits with 0. Days are YYYY-MM-DD, and a range includes both ends.
Billing's range is what was paid for. Both hold cells are empty if there's no vacation hold.

| System | Columns |
|-|-|
| billing | subscriber, plan, first day, last day, hold's first day, hold's last day, `active` or `canceled` |
| access | subscriber, plan, first day, last day |
| delivery | subscriber, plan, first day, last day, hold's first day, hold's last day |

**An update** reads lines that have an action and then a row in its own system's columns. For `start`
or `change`, it makes that the subscriber's row, replacing any other. For `stop`, it removes that row.

    start,1002,digital,2027-01-01,2027-02-14
    stop,1004,digital,2026-01-01,2027-12-31
    END,2

It has to read all of its input and exit with 0. Input with no `END` line was cut short.
[NOTES.md](NOTES.md) says exactly who gets which correction.

## What's proved
For one subscriber's rows:
- A service is never stopped or shortened while it's paid for or in grace, and no other is started.
  A start or a change gives the billed plan through the whole paid term.
- A reader who is locked out today, or gets a service that isn't owed, is corrected or goes to a
  person. Which of the two is only tested.
- A start or a change keeps every remaining day of a vacation hold, and adds no hold but billing's.
- Once a correction is applied, another run that day finds nothing more for that service.
- Rows that differ make a conflict. A conflict is a case for a person, and its subscriber gets no
  correction.

For a run:
- An export's lines are accepted exactly if they're rows in order, then the right count, then nothing.
  Nobody is judged until all three exports have moved past their number.
- No update is started until all three exports have closed that way, with no command seen to fail,
  and printing the report has succeeded. None is started in a dry run.
- Each stop that's recorded is counted, and if the count exceeds the limit, no line is made for one.

## What's only tested
Reading and writing CSV, handing each subscriber's rows to the rules, carrying the findings on to the
report and the updates, the lock, and all that concerns processes: pipes, waiting for exit codes,
timeouts and signals. These run against simulated faults in src/main.tests, and against real
processes in test/.

Measured by hand, it uses under 4 MB of memory at each of these sizes. Ten million subscribers who
agree take about 6 seconds. A million who each need two corrections take about 8, and 600 MB of
temporary space in the folder.
