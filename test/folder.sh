#!/bin/sh
# Puts another desk at the folder's name while the program runs.
set -eu
. "$(dirname "$0")/helpers.sh"

# Makes trial/ and live/, which are copies of desk/. In live, 1004 has paid.
two_desks() {
  rm -rf trial live
  mv desk trial
  cp -r trial live
  sed -i 's/2026-11-30/2027-12-31/' live/billing.csv
}

expect_no_update_in() {
  if [ -e "$1/access.sent" ] || [ -e "$1/delivery.sent" ]; then fail "an update was run in $1"; fi
}

# The link is moved while the exports run.
new_desk
set_command 'cat billing.csv' billing 'cat billing.csv; ln -sfn live ../desk'
two_desks
ln -s trial desk
expect_exit 3
expect_no_update_in live
expect_no_update_in trial
expect_text err 'desk was moved or replaced; no corrections were sent'

# The folders are swapped while the exports run.
new_desk
set_command 'cat billing.csv' billing 'cat billing.csv; mv ../desk ../trial; mv ../live ../desk'
two_desks
mv trial desk
expect_exit 3
expect_no_update_in desk
expect_no_update_in trial
expect_text err 'desk was moved or replaced; no corrections were sent'
