# Reviews

## 2027-01-07, at 858d355
One bug was found, and it needs unlucky timing. None was found in who gets which correction.

### Bug: if the folder is replaced during a run, one desk's corrections go to another
**Input.** From the project's top, after `stet build`:

    program=$PWD/tmp/main example=$PWD/example
    cd "$(mktemp -d)"
    cp -r "$example" trial; cp -r "$example" live
    sed -i 's/2026-11-30/2027-12-31/' live/billing.csv       # In live, 1004 has paid.
    sed -i 's/cat billing.csv/sleep 2; &/' trial/desk.json
    ln -s trial desk
    "$program" desk --date 2027-01-07 --send &
    sleep 1; ln -sfn live desk; wait
    cat live/access.sent

**Right answer.** The updates run in trial/, whose settings and exports were read, or nothing is sent.
README.md says that a desk's five commands run "in that folder". Nothing in live's exports calls for
stopping 1004, and rule 2 in NOTES.md forbids it.

**What it did.** Both updates ran in live/, which got `stop,1004,digital,2026-01-01,2027-12-31`, and
trial/ got nothing. It said "sent 2 corrections to access", and exited with the example's usual 1.
Swapping the folders by `mv` does the same. The new folder's lock is ignored too: when the link was
moved to a copy of the same desk and a second run started there, both runs sent the same `start`.

### For the owner to decide
These follow NOTES.md, but could hurt a reader or surprise the desk. Each was run on 2027-01-07, with
the example's plans, `renewals` and `"passes": ["staff"]`.

1. **A pass can hide a paying reader's wrong delivery.** Billing has `daily` for January, then `staff`
   from February. If delivery has `sunday`, they miss six papers a week. If billing has a hold from
   January 5 to 20 that delivery lacks, papers pile up while they're away. Both print nothing, send
   nothing and exit with 0. Should these be listed, as a lockout is?
2. **Nobody hears of a pass that's missing, or has outlived its term.** Billing has `staff` for 2027,
   and access has nothing. Or billing's `staff` was canceled in 2025, and access's runs to 9999. Both
   print nothing and exit with 0, as the ticket asks.
3. **Some pass cases are listed, though TICKET.md leaves them all out.** Billing has `daily` for
   January, and access has only `staff` from February. It's listed, with exit code 1. This is the open
   question in NOTES.md.
4. **The removal limit doesn't count holds, or moves from daily to Sunday.** With a limit of 0, billing
   put every reader on hold until 9999-12-31. All those changes were sent, with exit code 0. So a
   mistake in billing's hold columns could halt every paper.
5. **An old overlap or a distant hold keeps a paying reader waiting for a person.** Two terms that
   share one day in 2020 block both of today's starts. Holds in late January and in July block today's
   start of delivery. Both are listed.

### What else was tried
All on the built program:
- **Rules:** 150,000 random readers with renewals, holds and passes, at 0, 1 and 3 days of grace, with
  stops exactly at the limit. What was sent and who was listed matched a separate day-by-day model.
- **Text:** subscriber numbers up to 2^64, years 0000 and 9999, the largest grace, plans with quotes,
  commas and control characters or called `END`, CR LF, a byte-order mark, bad UTF-8, and exports that
  were empty, cut short or printed twice.
- **Size:** rows near 1 MiB, a reader with 100,000 terms (5 s), and two million corrections (7 s).
- **Settings:** wrong, misspelled and repeated keys, nine time zones, and a desk.json that was cut
  short, linked or overwritten during the run.
- **Processes:** endless, suspended and late-failing exports, leftover processes, two runs at once,
  piping it into itself, `nohup`, and SIGTERM or SIGKILL during an update and then a new run.
- **Output:** closed, full and slow streams, on pipes, sockets and a terminal, an update that prints
  300 MB, and a temporary file that reaches the size limit.
