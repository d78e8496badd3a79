#!/bin/sh
# Follows readers with a thousand terms each. Each case pipes over 40 MB through the program.
set -eu
. "$(dirname "$0")/helpers.sh"

readers=1000

new_measured_desk
sed -i 's/"plans"/"renewals": true, "plans"/' desk/desk.json

# One term for each day from 2027-01-01 to 2029-09-26. Stepping by 377 scrambles their order.
seq 1000 | awk '{ print "2027-01-01 +" $1 * 377 % 1000 " days" }' |
  date -u -f - +digital,%F,%F,,,active > desk/terms
started=digital,2027-01-07,2029-10-10

# Everyone is locked out, so each reader's terms also pass through the temporary file.
set_script_file billing "
  for reader in \$(seq $readers); do sed \"s/^/\$reader,/\" terms; done
  echo END,$((readers * 1000))"
expect_exit 0
{ seq -f "start,%.0f,$started" "$readers"; echo "END,$readers"; } | cmp - desk/access.sent
[ "$(tail -n 1 out | grep -o ', then ' | wc -l)" -eq 993 ]
expect_little_memory "a thousand terms for every reader"

# Reader 1's terms are repeated over and over. Reader 2's are followed by endless conflicts.
rm desk/peak program.pid
set_script_file billing '
  for _ in $(seq 500); do sed "s/^/1,/" terms; done
  sed "s/^/2,/" terms
  seq -f 2,plan%.0f,2027-01-01,2027-01-01,,,active 500000
  echo END,1001000'
expect_exit 1
printf 'start,1,%s\nEND,1\n' "$started" | cmp - desk/access.sent
expect_text out '2 billing: conflicting duplicates (digital 2027-01-01 to 2027-01-01; plan1 '
expect_little_memory "repeated and conflicting terms"
