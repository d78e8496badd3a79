#!/bin/sh
# Runs commands that are pipelines. Each is written in desk.json itself, and not in a script.
set -eu
. "$(dirname "$0")/helpers.sh"

add_count="awk '{ print } END { print \"END,\" NR }'"

# Billing's query dies after one row, and the next stage adds the count.
new_desk
set_inline_command billing "(head -n 1 billing.csv; exit 1) | $add_count"
expect_exit 3
expect_nothing_sent
expect_text err 'the billing export failed: it ended with status 1'

# A stage in the middle loses rows.
new_desk
set_inline_command access "cat access.csv | (head -n 2; cat > /dev/null; exit 5) | $add_count"
expect_exit 3
expect_nothing_sent
expect_text err 'the access export failed: it ended with status 5'

# An update fails in front of its log. The other system still gets its corrections.
new_desk
set_inline_command update-access '(cat > /dev/null; exit 1) | tee update.log'
expect_exit 4
expect_text err 'the access update failed: it ended with status 1'
expect_text desk/delivery.sent END,1

# No stage fails, but for a grep that finds nothing, which its command handles.
new_desk
set_inline_command billing "grep -v END billing.csv | $add_count"
set_inline_command delivery "(grep nobody delivery.csv || true) | $add_count"
set_inline_command update-access 'cat | tee access.sent'
expect_exit 1
expect_text desk/access.sent start,1002,
expect_text desk/delivery.sent start,1001,

# Prints a pipeline whose three stages each do all of their work. The stage with this number then
# fails, so only its status shows that anything is wrong: pipeline FIRST LAST NUMBER FAILURE
pipeline() {
  case $3 in
    1) printf '%s' "($1; $4) | cat | $2" ;;
    2) printf '%s' "$1 | (cat; $4) | $2" ;;
    3) printf '%s' "$1 | cat | ($2; $4)" ;;
  esac
}

# Whichever stage of whichever command fails, and however it fails, so does the command.
for failure in 'exit 1' 'exit 255' 'no-such-program' 'exec sh -c "kill -9 \$\$"'; do
  for stage in 1 2 3; do
    for system in billing access delivery; do
      new_desk
      set_inline_command $system "$(pipeline "cat $system.csv" cat $stage "$failure")"
      expect_exit 3
      expect_nothing_sent
      expect_text err "the $system export failed: it ended with status"
    done

    for system in access delivery; do
      new_desk
      set_inline_command update-$system "$(pipeline cat "cat > $system.sent" $stage "$failure")"
      expect_exit 4
      expect_text err "the $system update failed: it ended with status"
    done
  done
done

# The user's startup files can't hide a failure. Bash would read .bashrc in a run that ssh started.
new_desk
set_inline_command billing '(cat billing.csv; exit 1) | cat'
echo 'set +o pipefail' > .bashrc
export HOME="$PWD" BASH_ENV="$PWD/.bashrc" SSH_CLIENT=client SHLVL=0
expect_exit 3
expect_nothing_sent
