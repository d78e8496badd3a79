# Who Should Get the Paper

A newspaper keeps its readers in three systems: billing, website access and home delivery. Over time
they drift apart, so some readers who have paid are locked out, while others get a paper for nothing.

This Linux program finds those readers and puts them right. It runs an export from each system, and
compares the three side by side without loading them whole. It takes billing to be right, allows for
days of grace and vacation holds, and pipes corrections to the other two systems. Whatever the exports
don't settle is listed for a person. If any export is bad, nothing is sent.

## Try it
From the top of the project, build the program and run it on the example:

    stet release -o out/who-gets-the-paper
    out/who-gets-the-paper example --date 2027-01-07 --dry-run

It prints this report, and exits with 1 because a case needs a person:

```
Corrections:
  1001 delivery: change (billing has daily 2026-07-01 to 2027-06-30; delivery has sunday 2026-07-01 to 2027-06-30)
  1002 access: start (billing has digital 2027-01-01 to 2027-01-31; access has nothing)
  1004 access: stop (billing has digital 2026-01-01 to 2026-11-30; access has digital 2026-01-01 to 2027-12-31)
For a person:
  1006 billing: conflicting duplicates (daily 2026-07-01 to 2027-06-30; sunday 2026-07-01 to 2027-06-30)
```

Give `--send` in place of `--dry-run`, and the example's updates save the corrections in
example/access.sent and example/delivery.sent.

## Set up your desk
Make a folder for your circulation desk, with a desk.json like [example/desk.json](example/desk.json).
Save it as UTF-8, with or without a byte-order mark.

| Setting | What it gives |
|-|-|
| `plans` | The *services* that each plan includes: `access`, `delivery` or both |
| `grace_days` | How long a service is still *owed* after its last paid day, unless the reader canceled |
| `removal_limit` | The most stops that a run may send. If there are more, all are held for a person, and the other corrections still go |
| `exports` | The three commands that print each system's rows |
| `updates` | The two commands that apply corrections |
| `renewals`, `passes` | These are optional, and are [described below](#renewals-and-passes) |

**An export** prints CSV rows with no header, in numeric order of subscriber. It then prints `END,`
and the number of rows, and exits with 0. Billing's looks like this:

    1002,digital,2027-01-01,2027-01-31,,,active
    1005,sunday,2026-07-01,2027-06-30,2027-01-04,2027-01-17,active
    END,2

| System | Columns |
|-|-|
| billing | subscriber, plan, first day, last day, hold's first day, hold's last day, `active` or `canceled` |
| access | subscriber, plan, first day, last day |
| delivery | subscriber, plan, first day, last day, hold's first day, hold's last day |

Days are YYYY-MM-DD, and a range includes both ends. A billing row is called a *term*, and its range is
what was paid for. Both hold cells are empty if there's no vacation hold.

**An update** reads lines that have an action and then a row in its own system's columns. For `start`
or `change`, it makes that the subscriber's row, replacing any other. For `stop`, it removes that row.

    start,1002,digital,2027-01-01,2027-02-14
    stop,1004,digital,2026-01-01,2027-12-31
    END,2

It has to read all of its input and exit with 0. Input with no `END` line was cut short.
[NOTES.md](NOTES.md) says exactly who gets which correction.

## Run the daily job
With no options, the program goes by today's local date and sends the corrections. Run it that way
every day, soon after midnight, as this line in a crontab does:

    5 0 * * * /path/to/who-gets-the-paper /path/to/desk >> /path/to/desk.log 2>&1

Only one run at a time may send for a desk, and **an unread report keeps other runs out until it's
read.** That's why the line sends the output and errors to a file.

| Exit code | Meaning |
|-|-|
| 0 | It's done, and nothing needs a person |
| 1 | It's done, and some cases or held removals need a person |
| 2 | It didn't start, because of a bad option or setting, or because another run is using the folder |
| 3 | Nothing was sent, because an export was bad, the folder was moved or replaced, the report took too long, or the findings or the report couldn't be written |
| 4 | An update failed, or one had started and the other couldn't. The next run finds whatever is still wrong |

- `--dry-run` only lists the corrections. It can run beside a real run, keeps nobody out, and waits for
  its reader as long as it takes.
- `--date` judges as of another day. It needs either `--dry-run` or `--send`, but not both.
- `--timeout 30m` limits each command's time, which is otherwise two hours. If printing the report takes
  longer than that, as it can in a pager, the exports are too old to act on, so nothing is sent.

## Renewals and passes
Two different rows for a reader are normally a conflict, which goes to a person. With
`"renewals": true`, billing may list many terms for a reader, in any order, so long as no two share a
day. A service is then followed across them. A reader with only one term is treated the same either way.

A plan that the desk doesn't list goes to a person every day. If it's a free pass that you set up by
hand, name it exactly as the exports spell it, as in `"passes": ["staff", "library"]`. A pass can't also
be one of the desk's plans. Its cases are then left out of the report, and don't make the exit code 1.
What's sent doesn't change. Since only a person can put it right, a case is still listed in these
situations:
- A reader has paid, but the service is about to lapse, or they're *locked out*: it isn't running
  today, or is on hold. Nobody is locked out of delivery while billing has them on hold.
- The service is running on one of the desk's plans, and isn't owed or has the wrong plan. This doesn't
  apply if today's term, grace included, is a pass.
- Delivery is running, and lacks a day that billing has on hold, today or later.

## Writing the commands
All five commands run in the desk's folder. If it's moved or replaced during a run, no further update
starts. A command that's already running stays in the old folder, so have it name the desk's files by
relative paths.

The commands are run by `/bin/bash`, with `pipefail` set and no startup files. So a command fails if any
stage of its pipeline does, unless it handles that itself, as in `(grep daily rows.csv || true) | sort`.
A stage that's cut off by a later `head` has failed too. **These failures still go unseen:**

| A failure | As in | To have it count |
|-|-|-|
| inside a script or another shell | `./export.sh` or `ssh host 'query \| sort'` | Run that by bash too, after `set -e -o pipefail` |
| before a `;` or a line break, even in a pipeline | `query \| sort; echo END,5` | Write `&&` |
| inside `$(…)` or `<(…)`, or in the background | `sort <(query)` | Write a pipeline |
| of a program that exits with 0 anyway | | Check its output in a later stage |

## What's proved
The proofs cover the decision about each reader, and the order of a run's steps. They take Stet's own
libraries on trust. These are the main results, and `stet prove --list-claims` lists them all.
- A service that's owed is never stopped, and one that isn't owed is never started.
- A reader who is locked out of a service that they're owed is let in or listed for a person, whatever
  passes the desk names.
- A start or a change of delivery keeps every remaining day of a vacation hold.
- Paying ahead never adds a stop to today's run. But a smaller plan ends the old one's grace when it
  begins, and can bring a stop then.
- Once a conflict is found, it goes to a person, and that reader gets no correction.
- Once a correction is applied, another run that day finds nothing more for that service.
- If the stops exceed the desk's limit, all of them are held back, and nothing else is.
- No update starts until all three exports have given their rows in order, then the right count, and
  have exited with 0.
- No update starts in a dry run, or with `--date` and no `--send`.

## What's only tested
- Reading the exports' text, handing each reader's rows to the rules, and carrying the decisions into
  the report, the updates and the exit code are only tested. Generated newspapers go through the whole
  program, and are compared with a plain version of it in src/model.tests.
- So are reading the options and desk.json, keeping a second run out, noticing a swapped folder, and
  the handling of pipelines, timeouts and signals. The tests in src/runs/ use a simulated machine, and
  the scripts in test/ use real processes.
- So is memory. The scripts pipe millions of rows through the program, and fail if it takes over 16 MB.

To check a change, run `stet prove --thorough` and then `stet test --thorough --scripts`.

## Time and space
Ten million subscribers who agree take about 6 seconds and 4 MB of memory. A million who each need two
corrections take about 8 seconds, and 600 MB of temporary space in the folder. A row near the limit of
1 MiB takes about 45 MB of memory. So does a single reader with 100,000 terms, in about 5 seconds.
