#!/bin/sh
# Checks that the exports aren't loaded whole. Each case pipes over 50 MB through the program.
set -eu
. "$(dirname "$0")/helpers.sh"

rows=2000000
dates=2027-01-01,2027-01-31

# Every run here starts this reader, so that the access update is run.
locked_out="echo 0,digital,$dates,,,active"

# Everyone agrees. Delivery starts late, so the others have to wait and can't be read ahead.
new_measured_desk
set_script_file billing \
  "$locked_out; seq -f %.0f,daily,$dates,,,active $rows; echo END,$((rows + 1))"
set_script_file access "seq -f %.0f,daily,$dates $rows; echo END,$rows"
set_script_file delivery "sleep 2; seq -f %.0f,daily,$dates,, $rows; echo END,$rows"
expect_exit 0
expect_text desk/access.sent END,1
expect_little_memory "subscribers who agree"

# All the rows are for one subscriber, and no two are the same.
new_measured_desk
set_script_file billing "$locked_out; echo END,1"
set_script_file access "seq -f 1,plan%.0f,$dates $rows; echo END,$rows"
expect_exit 1
expect_text out '1 access: conflicting duplicates (plan1 '
expect_little_memory "one subscriber's duplicates"

# An export is mostly blank lines, and an update prints a lot.
new_measured_desk
set_script_file billing "$locked_out; echo END,1"
set_script_file access "yes '' | head -n 60000000; echo END,0"
set_script_file update-access "cat > access.sent; head -c 60000000 /dev/zero; $record_memory"
expect_exit 0
expect_little_memory "blank lines and an update's output"
