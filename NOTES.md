# Notes

## Open questions for the owner
SPEC.md leaves these open. Each is followed by what the program does today.
- **Is billing always right?** It's taken to be, and is never corrected. A reader on one of the
  desk's plans who has no billing row is stopped, so a free subscription needs a billing row too.
- **Is a move to a smaller plan a removal?** Only if it ends website access or delivery. A move from
  daily to Sunday delivery is a change, and the limit doesn't count it.
- **Does the limit count readers or stops?** Stops, in both systems together, so a reader who loses
  both counts twice.
- **When removals exceed the limit, do the other corrections still go?** Yes, so that paying readers
  aren't kept waiting.
- **Does a vacation hold lengthen the paid term?** No. Billing's last day is taken to include any
  credit.

## Rules that must always hold
1. If an export fails, lacks its closing count or goes out of order, nothing is sent to any system.
2. A reader who has paid, or is in the grace period, never loses a service that their plan includes.
3. A paying reader who is locked out is let in, or goes to a person.
4. No correction sends papers to a reader who is on a vacation hold.
5. A subscriber with conflicting duplicates goes to a person, and gets no correction.
6. If removals exceed the desk's limit, none of them is sent.
7. A correction is only sent when it's needed, so once it's applied, it isn't sent again.
