# Who Should Get the Paper

Runs a newspaper's billing, website access and home delivery exports together, and walks them by
subscriber number. Once all three have ended cleanly, it lists the corrections and the cases that
need a person, and pipes the corrections to the access and delivery update commands. It's for Linux.

    stet release -o out/who-gets-the-paper
    out/who-gets-the-paper example --date 2027-01-07 --dry-run

```
Corrections:
  1001 delivery: change (billing has daily 2026-07-01 to 2027-06-30; delivery has sunday 2026-07-01 to 2027-06-30)
  1002 access: start (billing has digital 2027-01-01 to 2027-01-31; access has nothing)
  1004 access: stop (billing has digital 2026-01-01 to 2026-11-30; access has digital 2026-01-01 to 2027-12-31)
For a person:
  1006 billing: conflicting duplicates (daily 2026-07-01 to 2027-06-30; sunday 2026-07-01 to 2027-06-30)
```

With no options, it goes by today's local date and sends the corrections. Run it that way daily, soon
after midnight. `--dry-run` only lists them. `--date` needs either `--dry-run` or `--send`, which
sends them as of that date. Giving both is refused.

`--timeout 30m` limits each command's time, and the limit is two hours if none is given. If printing the
report takes longer than that, as it can in a pager, the exports are too old to act on, so nothing is
sent. **An unread report keeps other runs out until it's read,** so send the daily run's output and
errors to a file. A dry run keeps nobody out, and waits for its reader as long as it takes.

| Exit code | Meaning |
|-|-|
| 0 | Done, and nothing needs a person |
| 1 | Done, and some cases or held removals need a person |
| 2 | Not started, because of a bad option or setting, or because another run is using the folder |
| 3 | Nothing was sent, because an export was bad, the folder was moved or replaced, the report took too long, or the findings or the report couldn't be written |
| 4 | An update failed, or one had started and the other couldn't. The next run finds whatever is still wrong |

## Setting it up
The folder has a desk.json like [example/desk.json](example/desk.json), with the days of grace, the
removal limit, what each plan includes, and five commands, which run in that folder. If it's moved or
replaced during a run, no further update starts. A command that's already running stays in the old
folder, so have it name the desk's files by relative paths. Save desk.json as UTF-8, with or without a
byte-order mark.

The commands are run by `/bin/bash`, with `pipefail` set and no startup files. So a command fails if any
stage of its pipeline does, unless it handles that itself, as in `(grep daily rows.csv || true) | sort`.
A stage that's cut off by a later `head` has failed too. **These failures still go unseen:**

| A failure | As in | To have it count |
|-|-|-|
| inside a script or another shell | `./export.sh` or `ssh host 'query \| sort'` | Run that by bash too, after `set -e -o pipefail` |
| before a `;` or a line break, even in a pipeline | `query \| sort; echo END,5` | Write `&&` |
| inside `$(…)` or `<(…)`, or in the background | `sort <(query)` | Write a pipeline |
| of a program that exits with 0 anyway | | Check its output in a later stage |

With `"renewals": true` there too, billing may list many terms for a reader, in any order, so long as
no two share a day. A service is then followed across them, so an early renewal is no longer a conflict:

    1 access: change (billing has digital 2027-01-01 to 2027-01-31, then digital 2027-02-01 to 2027-02-28; access has digital 2027-01-01 to 2027-01-31)

A plan that the desk doesn't list goes to a person every day. If it's a free pass that you set up by
hand, name it in desk.json, exactly as the exports spell it:

    "passes": ["staff", "library"]

Its cases are then left out of the report, and don't make the exit code 1. What's sent doesn't change.
The run doesn't start if a pass is also one of the desk's plans. Since only a person can put it right, a
case is still listed if:
- a reader who has paid is locked out of that service, or it's about to lapse
- it's running on one of the desk's plans, and isn't owed or has the wrong plan, unless today's billing
  term is a pass
- delivery is running, and lacks a day that billing has on hold, today or later

**An export** prints CSV rows with no header, in numeric order of subscriber. It then prints `END,`
and the number of rows, and exits with 0. Days are YYYY-MM-DD, and a range includes both ends.
Billing's range is what was paid for. Both hold cells are empty if there's no vacation hold.

| System | Columns |
|-|-|
| billing | subscriber, plan, first day, last day, hold's first day, hold's last day, `active` or `canceled` |
| access | subscriber, plan, first day, last day |
| delivery | subscriber, plan, first day, last day, hold's first day, hold's last day |

**An update** reads lines that have an action and then a row in its own system's columns. For `start`
or `change`, it makes that the subscriber's row, replacing any other. For `stop`, it removes that row.

    start,1002,digital,2027-01-01,2027-02-14
    stop,1004,digital,2026-01-01,2027-12-31
    END,2

It has to read all of its input and exit with 0. Input with no `END` line was cut short.
[NOTES.md](NOTES.md) says exactly who gets which correction.

## What's proved
The proofs cover the decisions, and the order of a run's steps. Reading the exports' text, handing each
reader's rows and conflicts to the rules, and carrying the decisions into the report and the updates
are only tested. Stet's own libraries are taken on trust.

A *service* is website access or delivery, and a *term* is one billing row. A service is *owed* on a
day if the reader has paid for a plan that includes it, or is in that plan's days of grace. They're
*locked out* if it's owed today but isn't running or is on hold, unless it's delivery and billing has
them on hold today.

For each reader, on any day and with any settings:
- A service that's owed is never stopped, and one that isn't owed is never started.
- A reader who is locked out is let in or listed for a person, whatever passes the desk names.
- A running service doesn't run out in the next two days while it's still owed, unless it's listed for
  a person. That holds even if tomorrow's run fails. It goes by today's billing rows, up to the first
  day that they don't owe.
- A service is never stopped if a term to come includes it, or if the reader is between terms or
  waiting for their first.
- Paying ahead never adds a stop to today's run. But a smaller plan ends the old one's grace when it
  begins, and can bring a stop then.
- A reader with a present or future term on a plan that the desk doesn't list is never stopped. A
  service on such a plan is never stopped or replaced before it has run out.
- A start or a change gives the plan of today's term. It runs for as long as the service is owed
  without a break, or to the end of the row that it replaces if that's later. So only a stop takes
  days off the end of a row.
- A start or a change of delivery keeps every remaining day of a vacation hold, and adds no hold but
  billing's.
- A case goes to a person exactly if NOTES.md gives a reason, and the reason that's named is true.
- If that reason is one of the desk's passes, the case is listed in just the three situations under
  "Setting it up", which NOTES.md spells out.
- If delivery is running and lacks a day of billing's hold, today or later, it's stopped, given that
  day or listed for a person, whatever passes the desk names.
- A running service that's neither corrected nor listed is owed, and has the plan of today's term,
  unless that term or its own row is a pass.
- Naming passes changes no correction, and nothing at all for a reader who has no row on one.
- Apart from passes and cases for a person, these corrections are always found, and no others:
  - a start, if the service is owed and isn't running, unless it's delivery during a hold
  - a stop, if it's running and isn't owed
  - a change, if it's running and owed, but has the wrong plan, lacks a hold, or ends too early by the
    rule in NOTES.md
- Once a correction is applied, another run that day finds nothing more for that service.
- Two different rows for a reader in one export are a conflict. With renewals, billing's conflict only
  if they share a day. A conflict goes to a person, and that reader gets no correction.
- If there's no conflict, each service is judged once, on its own row and all of billing's terms,
  whatever their order.

For a run:
- An export is accepted exactly if it has rows in order, then the right count, then nothing.
- Nobody is judged on another reader's rows, or until all three exports have moved past their number.
- Every reader is judged as of the same day, by the desk's days of grace, plans, passes and `renewals`.
- No update starts until all three exports have been accepted, their commands have exited with 0, and
  the step that prints the report has finished. That a failed print stops the run is only tested.
- No update starts in a dry run, or with `--date` and no `--send`.
- Any run but a dry run takes a lock before it starts the exports. That this keeps a second run out of
  the folder is only tested.
- Every command is started in a folder that's held open, and never by a folder's name. The settings
  are checked against the open folder before the exports, and the name before each update. That those
  checks are right, and that it's the same folder throughout, is only tested.
- Every stop is counted, and if the count exceeds the desk's limit, all of them are held back. The
  limit holds back nothing else.
- A print that nobody is reading can't block the program while a command is running. After a print, it
  checks for a signal before it starts an update.
- No update starts after a print that was found to outlast the timeout. Timing the prints, and the
  default of two hours, are only tested.
- A run that ends as "not started" or "nothing was sent" has started no update. One that ends as "done"
  has gone through both systems, unless it's a dry run, and each update that it started exited with 0.

## What's only tested
- **From the exports' text to the updates' text:** reading and writing CSV and dates, which command
  belongs to which system, handing each subscriber to the rules, carrying the findings through the
  temporary file, the report, and which exit code a finished run gets. Generated newspapers go through
  the whole program, with removals below, at and above the limit, and are compared with the plain
  version in src/model.tests. They're also run again with their corrections applied, and with one
  export damaged. A reader who lapses and one who renews are each followed through 25 daily runs, with
  each in turn failing.
- **With renewals:** which terms the report shows, which two rows a conflict shows, that reordering
  billing's rows doesn't change who has a conflict, and that the setting changes nothing for a reader
  with one term.
- **The options and desk.json:** reading them, and the message and exit code when they're refused.
  Generated settings are saved in several layouts, with and without a byte-order mark or a link, and
  count as replaced only if others took their place. A failed disk call never counts as that.
- **Processes:** pipes, a failed stage of a pipeline, timeouts, unread output, signals, a folder that's
  swapped, and that the lock is on the desk's folder and is held until the run ends. These run against
  simulated faults and overlapping runs in src/main.tests, and against real processes in test/.
- **That the exports aren't loaded whole.** test/large.sh, test/memory.sh and test/renewals.sh pipe
  millions of rows through the built program, and fail if it takes over 16 MB of memory.

Measured by hand, it takes under 4 MB in those tests, and about 45 MB for a row near the 1 MiB limit.
Ten million subscribers who agree take about 6 seconds. A million who each need two corrections take
about 8, and 600 MB of temporary space in the folder.

With renewals, one reader's terms are held at a time. Two thousand readers with a thousand terms each
take about 1 second if they agree, and 4 if each needs two corrections. Each term is compared with the
reader's earlier ones, so a single reader with 100,000 takes about 5 seconds and 45 MB.
