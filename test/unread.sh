#!/bin/sh
# Leaves what the program prints unread, while its exports grow old.
set -eu
. "$(dirname "$0")/helpers.sh"

# The report has 2,000 stops, and its reader comes after the timeout.
new_desk
sed -i 's/"removal_limit": 25/"removal_limit": 5000/' desk/desk.json
set_script_file access \
  'seq -f %.0f,digital,2027-01-01,2027-12-31 2001 4000; echo END,2000'
mkfifo report
{ head -c 1; sleep 4; cat; } < report > out &
start_run --timeout 2s > report 2> err
expect_program_to_exit 3
wait
expect_nothing_sent
expect_text err 'printing the report took longer than the timeout; no corrections were sent'
[ "$(grep -c 'access: stop' out)" = 2000 ] || fail "the report was cut short"

# Starts a run whose output, errors or both aren't being read, and returns once it has been stuck
# for about four seconds: start_unread STREAM STARTER OPTIONS
start_unread() {
  stream=$1
  shift
  set_script_file access 'cat access.csv; touch exported'
  stall
  case $stream in
    output) "$@" > stalled 2> err ;;
    errors) "$@" > out 2> stalled ;;
    both) "$@" > stalled 2>&1 ;;
  esac
  eventually test -e desk/exported
  sleep 4
}

# Whichever print waits for longer than the timeout, however short it is, no update starts after it.
for stream in output errors both; do
  new_desk
  start_unread $stream start_run --timeout 2s
  drain_to printed
  if [ $stream = errors ]; then
    expect_program_to_exit 4
    expect_text desk/access.sent END,2
    expect_text printed 'took longer than the timeout; no corrections were sent to delivery'
    [ ! -e desk/delivery.sent ] || fail "delivery was updated from old exports"
  else
    expect_program_to_exit 3
    expect_nothing_sent
  fi
done

# A shorter wait does no harm, though it keeps other runs out.
for stream in output errors; do
  new_desk
  start_unread $stream start_run --timeout 60s
  expect_exit 2
  drain_to printed
  expect_program_to_exit 1
  expect_text desk/delivery.sent END,1
done

# Nor does a late message, if there's nothing left to send.
new_desk
sed -i 's/sunday/daily/' desk/delivery.csv
start_unread errors start_run --timeout 2s
drain_to printed
expect_program_to_exit 1

# A dry run waits for as long as it takes.
new_desk
start_unread output start_dry_run --timeout 2s
drain_to printed
expect_program_to_exit 1
expect_text printed '1002 access: start'

# A signal that came during a late report still ends the program.
new_desk
start_unread output start_run --timeout 2s
kill -TERM "$program"
drain_to printed
expect_program_to_exit 143
expect_nothing_sent
