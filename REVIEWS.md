# Reviews

## 2027-01-07, at 858d355
One bug was found, and it needs unlucky timing. None was found in who gets which correction.

### Bug: if the folder is replaced during a run, one desk's corrections go to another
**Input.** From the project's top, after `stet build`:

    program=$PWD/tmp/main example=$PWD/example
    cd "$(mktemp -d)"
    cp -r "$example" trial; cp -r "$example" live
    sed -i 's/2026-11-30/2027-12-31/' live/billing.csv       # In live, 1004 has paid.
    sed -i 's/cat billing.csv/sleep 2; &/' trial/desk.json
    ln -s trial desk
    "$program" desk --date 2027-01-07 --send &
    sleep 1; ln -sfn live desk; wait
    cat live/access.sent

**Right answer.** The updates run in trial/, whose settings and exports were read, or nothing is sent.
README.md says that a desk's five commands run "in that folder". Nothing in live's exports calls for
stopping 1004, and rule 2 in NOTES.md forbids it.

**What it did.** Both updates ran in live/, which got `stop,1004,digital,2026-01-01,2027-12-31`, and
trial/ got nothing. It said "sent 2 corrections to access", and exited with the example's usual 1.
Swapping the folders by `mv` does the same. The new folder's lock is ignored too: when the link was
moved to a copy of the same desk and a second run started there, both runs sent the same `start`.

### For the owner to decide
These follow NOTES.md, but could hurt a reader or surprise the desk. Each was run on 2027-01-07, with
the example's plans, `renewals` and `"passes": ["staff"]`.

1. **A pass can hide a paying reader's wrong delivery.** Billing has `daily` for January, then `staff`
   from February. If delivery has `sunday`, they miss six papers a week. If billing has a hold from
   January 5 to 20 that delivery lacks, papers pile up while they're away. Both print nothing, send
   nothing and exit with 0. Should these be listed, as a lockout is?
2. **Nobody hears of a pass that's missing, or has outlived its term.** Billing has `staff` for 2027,
   and access has nothing. Or billing's `staff` was canceled in 2025, and access's runs to 9999. Both
   print nothing and exit with 0, as the ticket asks.
3. **Some pass cases are listed, though TICKET.md leaves them all out.** Billing has `daily` for
   January, and access has only `staff` from February. It's listed, with exit code 1. This is the open
   question in NOTES.md.
4. **The removal limit doesn't count holds, or moves from daily to Sunday.** With a limit of 0, billing
   put every reader on hold until 9999-12-31. All those changes were sent, with exit code 0. So a
   mistake in billing's hold columns could halt every paper.
5. **An old overlap or a distant hold keeps a paying reader waiting for a person.** Two terms that
   share one day in 2020 block both of today's starts. Holds in late January and in July block today's
   start of delivery. Both are listed.

### What else was tried
All on the built program:
- **Rules:** 150,000 random readers with renewals, holds and passes, at 0, 1 and 3 days of grace, with
  stops exactly at the limit. What was sent and who was listed matched a separate day-by-day model.
- **Text:** subscriber numbers up to 2^64, years 0000 and 9999, the largest grace, plans with quotes,
  commas and control characters or called `END`, CR LF, a byte-order mark, bad UTF-8, and exports that
  were empty, cut short or printed twice.
- **Size:** rows near 1 MiB, a reader with 100,000 terms (5 s), and two million corrections (7 s).
- **Settings:** wrong, misspelled and repeated keys, nine time zones, and a desk.json that was cut
  short, linked or overwritten during the run.
- **Processes:** endless, suspended and late-failing exports, leftover processes, two runs at once,
  piping it into itself, `nohup`, and SIGTERM or SIGKILL during an update and then a new run.
- **Output:** closed, full and slow streams, on pipes, sockets and a terminal, an update that prints
  300 MB, and a temporary file that reaches the size limit.

## 2027-01-07, second review, at d723eb6
No new bug was found. This review looked where the first didn't. The code hasn't changed since, so the
first one's bug and its five points are still open.

### For the owner to decide
Each was run on the built program, with the example's settings and on 2027-01-07, unless it says
otherwise. The ones that could hurt most come first.

6. **A failure inside a pipeline goes unseen, and can stop paying readers.** `/bin/sh` gives only the
   last stage's status. This billing export stands for a query that dies, with its count added after:

       (head -n 2 billing.csv; exit 1) | awk '{ print } END { print "END," NR }'

   Access was stopped for 1005, who has paid, and 1003, who is in grace, with exit code 0. Only the
   removal limit bounds the harm. Likewise, the update `(cat > /dev/null; exit 1) | tee update.log` is
   reported as sent. The commands do exit with 0, so no rule is broken. But this is an easy way to
   add the count. Should README.md warn of it, or should any stage's failure count?
7. **A hold that only delivery has is lost by a stop.** Billing's term ended on 2026-12-23. Delivery's
   row runs through 2027, with a hold from January 2 to 31 that billing lacks. The run sends `stop`,
   which removes the row and its hold. The reader then pays, and on January 8 gets a `start` with no
   hold, so papers come during their vacation. Both runs exit with 0, and only the first one's report
   shows the hold. Had they paid a day sooner, it would have gone to a person. Should the stop be listed?
8. **A stuck run holds up every later one, and may then act on old exports.** There's no timeout by
   default, so while an export hangs, each new run exits with 2 and corrects nobody. A report that's
   waiting in a pager does the same, even with `--timeout`. With `--timeout 2s`, a 2,000-line report
   was left unread for 6 seconds, and a lapsed reader paid meanwhile. Their `stop` was still sent, with
   exit code 0. Should there be a default timeout, or a limit on the exports' age?
9. **A pass to come hides a lapsed reader's free paper.** With `renewals` and `"passes": ["staff"]`,
   billing has `daily`, canceled in June 2025, and `staff` for 2028. Access and delivery have `daily`
   through 9999. Nothing is printed or sent, and it exits with 0. This is the reverse of point 1.
10. **Rule 11 in NOTES.md promises more than README.md does.** With `renewals`, a reader's `daily` ended
    on December 31, and is in grace until January 14. If they've also paid for `digital` from January 1,
    delivery is stopped, and if not, it's left running. README.md says so, but rule 11 says that paying
    ahead "never costs a reader a service".

### What else was tried
- **Many days:** 3,000 readers through 100 daily runs, at 0, 1 and 14 days of grace, while they renewed,
  changed plans, canceled, and added or dropped holds. The 87,000 corrections matched the reports, and
  were applied. Apart from passes and listed cases, nobody was locked out, on the wrong plan, served
  unpaid or sent papers on a day that billing had on hold. Every tenth day, a second run found no
  correction.
- **How it's started:** ignored and blocked signals, one CPU, few descriptors, an empty or non-UTF-8
  environment, a deleted working folder, 18 odd folder names, `..` through a link, odd options and
  timeouts, and about 600 time zones against `date`. `TZ=right/Asia/Tokyo` and `TZ=localtime` are refused.
- **Text:** every Unicode character in a plan's name, an export written a byte at a time, UTF-16, a lone
  CR, and near misses for numbers, dates and the closing line.
- **Size:** 100,000 plans and 1,000 passes with 500,000 readers (2 s), and two million repeated rows.
- **Processes:** 3,000 runs, 16 at a time, of which about 250 were caught by a signal at a random moment.
  What each said it had sent was true. Also Ctrl-C and a prompt on a terminal, suspending the program,
  killing its helper process, replacing its file during a run, and one desk inside another.
- **Logs:** both streams in one file, with and without appending, and through another process.
