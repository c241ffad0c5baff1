#!/bin/sh
# Tests the output and exit codes of the built program, $PROGRAM. It runs in an empty folder.
set -eu

# Runs a command, saves what it prints in the files out and err, and checks its exit code.
expect_exit() {
  expected_code=$1
  shift
  code=0
  "$@" > out 2> err || code=$?
  if [ "$code" != "$expected_code" ]; then
    echo "$*: expected exit code $expected_code, but got $code: $(cat err)"
    exit 1
  fi
}

expect_text() {
  grep -qF -- "$2" "$1" || { echo "expected '$2' in $1, but got: $(cat "$1")"; exit 1; }
}

example=$(dirname "$0")/../examples/three-cameras.json

# Real timers make each run a little different, so this checks only what holds for all of them.
expect_exit 0 "$PROGRAM" "$example"
awk '
  /^Accepted pictures:/ { accepted = $3; listing = 1; next }
  /^Pictures left for dawn:/ { left = $5; listing = 0 }
  listing && $3 ~ /^\+/ { listed++; if ($5 < 20000 || $5 > 40000) bad++ }
  END { exit !(listed > 0 && listed == accepted && accepted + left == 59 && !bad) }
' out || { echo "the results break a rule: $(cat out)"; exit 1; }

awk '
  /shutter open/ { open++; if (open > 1) together = 1 }
  /shutter closed/ { open-- }
  /mount: moving/ { moving = 1; moves++ }
  /mount: stopped/ { moving = 0 }
  moving && open { bad++ }
  END { exit !(moves > 0 && together && !open && !moving && !bad) }
' err || { echo "the shutters and the mount didn't take turns: $(cat err)"; exit 1; }

expect_exit 2 "$PROGRAM" missing
expect_text err 'no such file or folder'

expect_exit 0 "$PROGRAM" --help
expect_text out usage
