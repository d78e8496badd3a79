#!/bin/sh
# Leaves what the program prints unread, while its exports grow old.
set -eu
. "$(dirname "$0")/helpers.sh"

# The report has 2,000 stops, and its reader comes after the timeout.
new_desk
sed -i 's/"removal_limit": 25/"removal_limit": 5000/' desk/desk.json
set_command 'cat access.csv' access \
  'seq -f %.0f,digital,2027-01-01,2027-12-31 2001 4000; echo END,2000'
{
  code=0
  "$PROGRAM" desk --date 2027-01-07 --send --timeout 2s 2> err || code=$?
  echo $code > code
} | { head -c 1; sleep 3; cat; } > out
[ "$(cat code)" = 3 ] || fail "expected exit code 3, got $(cat code): $(cat err)"
expect_nothing_sent
expect_text err 'printing the report took longer than the timeout; no corrections were sent'
[ "$(grep -c 'access: stop' out)" = 2000 ] || fail "the report was cut short"
