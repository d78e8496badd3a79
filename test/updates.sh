#!/bin/sh
# Pipes corrections to real update commands.
set -eu
. "$(dirname "$0")/helpers.sh"

new_desk
expect_exit 1
diff - desk/access.sent <<END_OF_TEXT
start,1002,digital,2027-01-01,2027-02-14
stop,1004,digital,2026-01-01,2027-12-31
END,2
END_OF_TEXT
diff - desk/delivery.sent <<END_OF_TEXT
change,1001,daily,2026-07-01,2027-07-14,,
END,1
END_OF_TEXT

# Nothing is sent if the report can't be written.
new_desk
start_run > /dev/full 2> err
expect_program_to_exit 3
expect_nothing_sent

# An update ignores corrections that fit in the pipe.
new_desk
set_script_file update-access 'sleep 0.2'
expect_exit 4
expect_text err "the access update failed: it didn't read all of its input"

# An update leaves a process behind, with or without its output.
for redirect in '' '> /dev/null'; do
  new_desk
  set_script_file update-access "cat > access.sent; sleep 60 $redirect & echo \$! > pid"
  expect_exit 4
  expect_text err 'the access update failed: it left a process running'
  expect_ended desk/pid
done

# The next cases have more corrections than a pipe holds.
new_desk
set_script_file billing \
  'seq -f %.0f,digital,2027-01-01,2027-01-31,,,active 2001 22000; echo END,20000'

# An update prints as much as it reads, and that stays out of the report.
set_script_file update-access 'cat'
expect_exit 0 --timeout 60s
expect_text err END,20004
if grep -q END out; then fail "an update's output is in the report"; fi

# An update quits partway, and one stops reading.
set_script_file update-access 'head -1'
expect_exit 4 --timeout 60s
expect_text err "the access update failed: it didn't read all of its input"
set_script_file update-access 'echo $$ > pid; exec sleep 60'
expect_exit 4 --timeout 5s
expect_text err 'the access update failed: it timed out'
expect_ended desk/pid

# The timeout holds even while nobody is reading what the update has printed.
new_desk
set_script_file update-access 'echo working; echo $$ > pid; exec sleep 60'
stall
start_run --timeout 3s > out 2> stalled
eventually test -s desk/pid
within_seconds 15 test ! -e "/proc/$(cat desk/pid)"
drain_to err
expect_program_to_exit 4
expect_text err 'the access update failed: it timed out'
expect_text err 'sent 1 correction to delivery'
