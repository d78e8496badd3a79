#!/bin/sh
# Signals the program while its commands are running.
set -eu
. "$(dirname "$0")/helpers.sh"

hang='sleep 120 & echo $! > pid; wait'

# Runs a command until it succeeds, for up to 30 seconds.
eventually() {
  for _ in $(seq 300); do
    if "$@"; then return; fi
    sleep 0.1
  done
  fail "never succeeded: $*"
}

# Sends a signal once a command has begun to hang, and checks the exit code.
interrupt() {
  "$PROGRAM" desk --date 2027-01-07 > out 2> err &
  program=$!
  eventually test -s desk/pid
  kill "-$1" "$program"
  code=0
  wait "$program" || code=$?
  [ "$code" = "$2" ] || fail "expected exit code $2 after $1, got $code: $(cat err)"
}

# An export gets the chance to clean up.
new_desk
set_command 'cat access.csv' access "trap 'touch cleaned; exit' TERM; cat access.csv; $hang"
interrupt TERM 143
expect_nothing_sent
expect_ended desk/pid
[ -e desk/cleaned ] || fail "the export didn't get SIGTERM"

# An interrupted update is reported, and the next one isn't started.
new_desk
set_command 'cat > access.sent' update "$hang"
interrupt TERM 143
expect_text err 'access may have applied some, all or none of its corrections'
expect_text err 'interrupted; no corrections were sent to delivery'
expect_nothing_sent
expect_ended desk/pid

# Even SIGKILL leaves no process, temporary file or lock.
new_desk
set_command 'cat access.csv' access "$hang"
touch desk/pid
ls -A desk > files
interrupt KILL 137
eventually test ! -e "/proc/$(cat desk/pid)"
ls -A desk | diff files -
echo 'cat access.csv' > desk/access.sh
expect_exit 1
