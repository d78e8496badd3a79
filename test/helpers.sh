# Shared by the scripts in this folder, each of which starts in an empty folder.
example=$(dirname "$0")/../example
example_day=2027-01-07

fail() { echo "$*"; exit 1; }

# Makes desk/ a new copy of the example.
new_desk() {
  rm -rf desk program.pid
  mkdir desk
  cp "$example"/desk.json "$example"/*.csv desk
}

# Prints what the example has for the command with this name.
example_command() {
  case $1 in
    billing | access | delivery) echo "cat $1.csv" ;;
    update-access | update-delivery) echo "cat > ${1#update-}.sent" ;;
    *) fail "there's no command called $1" >&2 ;;
  esac
}

# Has a command run these lines from a file, by a plain sh: set_script_file NAME LINES
set_script_file() {
  usual=$(example_command "$1")
  printf '%s\n' "$2" > "desk/$1.sh"
  sed -i "s|\"$usual\"|\"exec sh $1.sh\"|" desk/desk.json
}

# Writes a command in desk.json itself, for the program's own shell: set_inline_command NAME LINE
set_inline_command() {
  usual=$(example_command "$1")
  in_json=$(printf '%s' "$2" | sed 's/["\\]/\\&/g')
  json=$(cat desk/desk.json)
  printf '%s"%s"%s\n' "${json%%\"$usual\"*}" "$in_json" "${json#*\"$usual\"}" > desk/desk.json
}

# Starts the program in the background, with these options, and keeps its id in $program and
# program.pid. It doesn't get descriptor 8, where a script may be holding a pipe open.
start_program() {
  "$PROGRAM" desk "$@" 8>&- &
  program=$!
  echo "$program" > program.pid
}

start_run() { start_program --date "$example_day" --send "$@"; }
start_dry_run() { start_program --date "$example_day" --dry-run "$@"; }

# Waits for $program, and keeps its exit code in $code.
wait_for_program() {
  code=0
  wait "$program" || code=$?
}

expect_program_to_exit() {
  wait_for_program
  [ "$code" = "$1" ] || fail "expected exit code $1, got $code: $(cat err)"
}

# Makes a whole run, and keeps what it prints in out and err: expect_exit CODE OPTIONS
# It's a subshell, so that $program still names any run that was already going.
expect_exit() (
  expected_code=$1
  shift
  start_run "$@" > out 2> err
  expect_program_to_exit "$expected_code"
)

expect_text() {
  grep -qF -- "$2" "$1" || fail "expected '$2' in $1, but got: $(cat "$1")"
}

# Checks that the process whose id is in this file has ended.
expect_ended() {
  [ -s "$1" ] || fail "$1 wasn't written"
  if kill -0 "$(cat "$1")" 2> /dev/null; then fail "the process in $1 is still running"; fi
}

# Checks that no update was run in this folder, or in desk/ if none is given.
expect_nothing_sent() {
  folder=${1:-desk}
  if [ -e "$folder/access.sent" ] || [ -e "$folder/delivery.sent" ]; then
    fail "an update was run in $folder"
  fi
}

# Runs a command until it succeeds, for up to this many seconds.
within_seconds() {
  tries=$(($1 * 10))
  shift
  for _ in $(seq "$tries"); do
    if "$@"; then return; fi
    sleep 0.1
  done
  fail "never succeeded: $*"
}

eventually() { within_seconds 30 "$@"; }

# Makes a full pipe named stalled, so that a write to it blocks, as under a pager that's waiting.
stall() {
  rm -f stalled
  mkfifo stalled
  exec 8<> stalled
  dd if=/dev/zero of=stalled bs=4096 oflag=nonblock 2> /dev/null || true
}

# Reads that pipe until its writers have gone, and keeps what they printed in this file.
drain_to() {
  exec 9< stalled 8>&-
  tr -d '\0' <&9 > "$1"
  exec 9<&-
}

# The last update runs this once it has read its input, to note the program's peak memory in kB.
record_memory='until [ -s ../program.pid ]; do sleep 0.05; done
  awk "/^VmHWM:/ { print \$2 }" "/proc/$(cat ../program.pid)/status" > peak'

# Makes a desk whose exports are empty, and whose access update records the program's memory.
new_measured_desk() {
  new_desk
  for system in billing access delivery; do set_script_file $system 'echo END,0'; done
  set_script_file update-access "cat > access.sent; $record_memory"
}

# The program needs about 4 MB. The limit leaves room for another machine, but not for an export.
expect_little_memory() {
  [ "$(cat desk/peak)" -le 16384 ] || fail "$1 took $(cat desk/peak) kB of memory"
  echo "$1: $(cat desk/peak) kB"
}
