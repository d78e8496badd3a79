#!/bin/sh
# Reads settings through links, and with a byte-order mark.
set -eu
. "$(dirname "$0")/helpers.sh"

# desk.json may be a link to a file within the folder, but not to one outside it.
real=settings/real.json
for target in $real "$PWD/desk/$real" ../desk/$real ../outside.json; do
  new_desk
  mkdir desk/settings
  cp desk/desk.json outside.json
  mv desk/desk.json desk/$real
  ln -s "$target" desk/desk.json
  if [ "$target" = ../outside.json ]; then expect_exit 2; else expect_exit 1; fi
done

# A byte-order mark at the start of the settings changes nothing, whether or not they're a link.
new_desk
expect_exit 1
cat out err desk/access.sent desk/delivery.sent > unmarked
for file in desk.json real.json; do
  new_desk
  rm desk/desk.json
  printf '\357\273\277' | cat - "$example/desk.json" > desk/$file
  [ $file = desk.json ] || ln -s $file desk/desk.json
  expect_exit 1
  cat out err desk/access.sent desk/delivery.sent | diff unmarked -
done
