#!/bin/sh
# Reconciles long exports in which everyone needs two corrections: odd numbers have paid and get
# nothing, and even numbers get everything without an account.
set -eu
. "$(dirname "$0")/helpers.sh"

subscribers=${SUBSCRIBERS:-1000000}
half=$((subscribers / 2))
row=%.0f,daily,2027-01-01

new_desk
set_script_file billing "seq -f $row,2027-01-31,,,active 1 2 $subscribers; echo END,$half"
set_script_file access "seq -f $row,2027-01-31 2 2 $subscribers; echo END,$half"
set_script_file delivery "seq -f $row,2027-01-31,, 2 2 $subscribers; echo END,$half"
set_script_file update-delivery "cat > delivery.sent; $record_memory"
expect_exit 1
expect_little_memory "two findings for every subscriber"

grep -qx "Removals held for a person ($subscribers found, limit 25):" out
[ "$(wc -l < out)" -eq $((2 * subscribers + 2)) ]
{ seq -f "start,$row,2027-02-14" 1 2 "$subscribers"; echo "END,$half"; } | cmp - desk/access.sent
{ seq -f "start,$row,2027-02-14,," 1 2 "$subscribers"; echo "END,$half"; } | cmp - desk/delivery.sent
