#!/bin/sh
# Puts another desk at the folder's name while the program runs.
set -eu
. "$(dirname "$0")/helpers.sh"

# Makes trial/ and live/, which are copies of desk/. In live, 1004 has paid.
two_desks() {
  rm -rf trial live
  mv desk trial
  cp -r trial live
  sed -i 's/2026-11-30/2027-12-31/' live/billing.csv
}

# The link is moved while the exports run.
new_desk
set_script_file billing 'cat billing.csv; ln -sfn live ../desk'
two_desks
ln -s trial desk
expect_exit 3
expect_nothing_sent live
expect_nothing_sent trial
expect_text err 'desk was moved or replaced; no corrections were sent'

# The folders are swapped while the exports run.
new_desk
set_script_file billing 'cat billing.csv; mv ../desk ../trial; mv ../live ../desk'
two_desks
mv trial desk
expect_exit 3
expect_nothing_sent desk
expect_nothing_sent trial
expect_text err 'desk was moved or replaced; no corrections were sent'

# Makes a desk whose commands each add its name to `signed`, in the folder where they run. An update
# then runs any line that's in the variable after_access or after_delivery.
signing_desk() {
  new_desk
  for system in billing access delivery; do
    set_inline_command $system "cat $system.csv; echo $1 >> signed"
  done
  for system in access delivery; do
    set_inline_command update-$system \
      "cat > $system.sent; echo $1 >> signed; eval \"\$after_$system\""
  done
  rm -rf "$1"
  mv desk "$1"

  # This second name lasts wherever the folder goes.
  : > "$1/signed"
  ln -f "$1/signed" "$1.signed"
}

trial_has_run() { [ "$(grep -c trial trial.signed)" = "$1" ]; }

# However the name is lost, and whenever, no other command starts, and the exit code says so.
for way in 'ln -sfn live desk' 'rm desk' 'mv trial old; mv live trial' 'rm -r trial; mv live trial'
do
  swap="cd '$PWD'; $way"
  for moment in before_access before_delivery too_late; do
    rm -rf old
    signing_desk live
    signing_desk trial
    ln -s trial desk
    export after_access= after_delivery=
    case $moment in
      before_access)
        stall
        start_run > stalled 2> err
        eventually trial_has_run 3
        sh -c "$swap"
        drain_to out
        expect_program_to_exit 3
        expect_text err 'desk was moved or replaced; no corrections were sent to access'
        commands=3
        ;;
      before_delivery)
        after_access=$swap
        expect_exit 4
        expect_text err 'desk was moved or replaced; no corrections were sent to delivery'
        commands=4
        ;;
      too_late)
        after_delivery=$swap
        expect_exit 1
        commands=5
        ;;
    esac
    trial_has_run $commands || fail "$way, $moment: trial ran $(wc -l < trial.signed) commands"
    [ ! -s live.signed ] || fail "$way, $moment: a command was run in live"
  done
done

# The link never rests, so it moves between any two steps of some run. A run may be refused, but no
# command is ever run in the other desk's folder.
export after_access= after_delivery=
signing_desk live
signing_desk trial
ln -s trial desk
timeout 120 sh -c 'until [ -e done ]; do ln -sfn live desk; ln -sfn trial desk; done' &
for _ in $(seq 200); do
  start_run > out 2> err
  wait_for_program
  [ "$code" -le 4 ] || fail "$(cat err)"
done
touch done
wait
[ -s trial.signed ] || [ -s live.signed ] || fail "no command was ever run"
if grep -q live trial.signed || grep -q trial live.signed; then
  fail "a command was run in the other desk's folder"
fi
if ls trial live | grep tmp; then fail "a temporary file was left behind"; fi
