#!/bin/sh
# Runs real export commands.
set -eu
. "$(dirname "$0")/helpers.sh"

# Each export waits for the next one to start, so they only finish if they run together.
new_desk
for pair in billing:access access:delivery delivery:billing; do
  name=${pair%:*}
  set_script_file "$name" \
    "touch $name.started; until [ -e ${pair#*:}.started ]; do sleep 0.05; done; cat $name.csv"
done
expect_exit 1 --timeout 30s
expect_text out '1002 access: start'

# An export is killed after its closing count.
new_desk
set_script_file access 'cat access.csv; echo out of memory >&2; kill -9 $$'
expect_exit 3
expect_nothing_sent
expect_text err 'out of memory'
expect_text err 'the access export failed: it ended with status 137'

# A failed export stops one that hangs, along with the processes that it started.
new_desk
set_script_file billing 'sleep 60 & echo $! > pid; wait'
set_script_file delivery 'until [ -s pid ]; do sleep 0.05; done; exit 7'
expect_exit 3 --timeout 30s
expect_nothing_sent
expect_text err 'the delivery export failed: it ended with status 7'
expect_ended desk/pid

# A process that's left behind might have had more to say.
new_desk
set_script_file billing 'cat billing.csv; sleep 60 & echo $! > pid'
expect_exit 3
expect_nothing_sent
expect_text err 'the billing export failed: it left a process running'
expect_ended desk/pid

# An export that never ends is stopped as soon as it goes out of order.
new_desk
set_script_file access 'head -4 access.csv; yes 1,daily,2026-01-01,2027-12-31'
expect_exit 3 --timeout 30s
expect_nothing_sent
expect_text err 'the access export, line 5: subscriber 1 comes after 1005'

# One export hangs, so the others wait on full pipes. The timeout names the one that hung.
new_desk
set_script_file billing 'yes 1,daily,2027-01-01,2027-01-31,,,active'
set_script_file access "trap 'sleep 0.3; exit' TERM; sleep 60 & echo \$! > pid; wait"
set_script_file delivery 'yes 1,daily,2027-01-01,2027-01-31,,'
expect_exit 3 --timeout 3s
expect_nothing_sent
expect_text err 'the access export failed: it timed out'
expect_ended desk/pid

# An export exits, but has handed its output to another process, as ssh does to a shared connection.
new_desk
set_script_file access \
  'echo $$ > pid; until [ -e handed ]; do sleep 0.05; done; cat access.csv'
start_run --timeout 5s > out 2> err
eventually test -s desk/pid
exec 8> "/proc/$(cat desk/pid)/fd/1"
touch desk/handed
within_seconds 15 test ! -e "/proc/$program"
expect_program_to_exit 3
exec 8>&-
expect_nothing_sent
expect_text err 'the access export failed: it timed out'

# Today is the local date. These zones are 26 hours apart, so unpaid access that still needs
# stopping in the first has already run out in the second.
new_desk
last_day=$(TZ=AAA+12 date -d '+10 min' +%F)
set_script_file access "echo 1,daily,2000-01-01,$last_day; echo END,1"
stops_in() { (export TZ="$1"; start_program --dry-run; wait) | grep -c '^  1 access: stop'; }
[ "$(stops_in AAA+12)" = 1 ] || fail "access that's running today wasn't stopped"
[ "$(stops_in BBB-14)" = 0 ] || fail "access that ran out yesterday was stopped"
