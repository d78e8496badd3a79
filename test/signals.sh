#!/bin/sh
# Signals the program while its commands are running.
set -eu
. "$(dirname "$0")/helpers.sh"

hang='sleep 120 & echo $! > pid; wait'

# Sends a signal once a command has begun to hang, and checks the exit code.
interrupt() {
  start_run > out 2> err
  eventually test -s desk/pid
  kill "-$1" "$program"
  expect_program_to_exit "$2"
}

# An export gets the chance to clean up.
new_desk
set_script_file access "trap 'touch cleaned; exit' TERM; cat access.csv; $hang"
interrupt TERM 143
expect_nothing_sent
expect_ended desk/pid
[ -e desk/cleaned ] || fail "the export didn't get SIGTERM"

# An interrupted update is reported, and the next one isn't started.
new_desk
set_script_file update-access "$hang"
interrupt TERM 143
expect_text err 'access may have applied some, all or none of its corrections'
expect_text err 'interrupted; no corrections were sent to delivery'
expect_nothing_sent
expect_ended desk/pid

# Sends SIGTERM while the program is stuck on a print that follows the making of this file. Then
# lets the print through, into the second file.
interrupt_print() {
  eventually test -e "$1"
  sleep 1
  kill -TERM "$program"
  sleep 1
  drain_to "$2"
  expect_program_to_exit 143
}

# No update is started after a signal that came while the report was waiting for its reader.
new_desk
set_script_file access 'cat access.csv; touch exported'
stall
start_run > stalled 2> err
interrupt_print desk/exported out
expect_nothing_sent
expect_text err 'interrupted; no corrections were sent'
if grep 'may have applied' err; then fail "an update was started after the signal"; fi

# Nor is the second, after one that came while a message about the first was waiting.
new_desk
stall
start_run > out 2> stalled
interrupt_print desk/access.sent err
expect_text err 'interrupted; no corrections were sent to delivery'
[ ! -e desk/delivery.sent ] || fail "an update was started after the signal"

# An update is stopped even while nobody is reading what it has printed.
new_desk
set_script_file update-access "echo working; sleep 1; $hang"
stall
start_run > out 2> stalled
eventually test -s desk/pid
kill -TERM "$program"
within_seconds 10 test ! -e "/proc/$(cat desk/pid)"
drain_to err
expect_program_to_exit 143

# Even SIGKILL leaves no process, temporary file or lock.
new_desk
set_script_file access "$hang"
touch desk/pid
ls -A desk > files
interrupt KILL 137
eventually test ! -e "/proc/$(cat desk/pid)"
ls -A desk | diff files -
set_script_file access 'cat access.csv'
expect_exit 1
