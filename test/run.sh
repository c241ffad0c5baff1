#!/bin/sh
# Tests the output and exit codes of the built program, $PROGRAM. It runs in an empty folder.
set -eu

# Runs a command, saves what it prints in the files out and err, and checks its exit code.
expect_exit() {
  expected_code=$1
  shift
  code=0
  "$@" > out 2> err || code=$?
  if [ "$code" != "$expected_code" ]; then
    echo "$*: expected exit code $expected_code, but got $code: $(cat err)"
    exit 1
  fi
}

expect_text() {
  grep -qF -- "$2" "$1" || { echo "expected '$2' in $1, but got: $(cat "$1")"; exit 1; }
}

# Runs the setup $1, which asks for $2 pictures. Real timers make each run a little different, so
# this checks only what holds for all of them.
expect_rules() {
  expect_exit 0 "$PROGRAM" "$1"
  awk -v wanted="$2" '
    /^Accepted pictures:/ { accepted = $3; listing = 1; next }
    /^Pictures left for dawn:/ { left = $5; listing = 0 }
    listing && $3 ~ /^\+/ { listed++; if ($5 < 20000 || $5 > 40000) bad++ }
    END { exit !(listed > 0 && listed == accepted && accepted + left == wanted && !bad) }
  ' out || { echo "the results break a rule: $(head -80 out)"; exit 1; }

  awk '
    /shutter open/ { open++; if (open > 1) together = 1 }
    /shutter closed/ { open-- }
    /mount: moving/ { moving = 1; moves++ }
    /mount: stopped/ { moving = 0 }
    moving && open { bad++ }
    END { exit !(moves > 0 && together && !open && !moving && !bad) }
  ' err || { echo "the shutters and the mount didn't take turns: $(head -80 err)"; exit 1; }
}

example="$(dirname "$0")/../examples/three-cameras.json"
expect_rules "$example" 59

# An evening and a dawn get all of the example's pictures.
expect_exit 0 "$PROGRAM" "$example" --record night.json
expect_exit 0 "$PROGRAM" "$example" --record night.json --dawn 15
expect_text out 'Accepted pictures: 59 of 59 wanted'
[ "$(grep -c pointing night.json)" = 59 ] || { echo "the record is wrong: $(cat night.json)"; exit 1; }

# However often the record is touched, it gets every accepted picture.
timeout 60 sh -c 'until [ -e enough ]; do touch -c touched.json; done' > /dev/null 2>&1 &
expect_exit 0 "$PROGRAM" "$example" --record touched.json --speed 300
touch enough
wait
expect_text out "Accepted pictures: $(grep -c pointing touched.json) of 59 wanted"

# With a step that fits none of the cameras' limits, a night's pictures are all whole steps.
sed 's/"readout"/"exposure_step": 0.7, &/' "$example" > stepped.json
expect_exit 0 "$PROGRAM" stepped.json --record round.json --speed 300
expect_exit 0 "$PROGRAM" stepped.json --record round.json --speed 300 --dawn 15
awk -F '[:,]' '
  /pointing/ { saved++; if (sprintf("%.0f", $10 * 1e6) % 700000) bad++ }
  END { exit !(saved > 0 && !bad) }
' round.json || { echo "a length isn't round: $(cat round.json)"; exit 1; }

cameras=$(for number in $(seq 1000); do
  printf '{"name": "c%d", "exposure": {"min": 1, "max": 20}, "readout": %d, "filter_change": 4, ' \
    "$number" $((number % 13))
  printf '"filters": [{"name": "R", "pictures": 5, "sensitivity": 1}, '
  printf '{"name": "B", "pictures": 5, "sensitivity": 2}]}\n'
done | paste -sd, -)
cat > many.json <<END
{"brightness": {"min": 20000, "max": 40000}, "mount_move": 3, "cameras": [$cameras],
 "simulation": {"sky": 30000, "halving_time": 200, "noise": 0.02, "sensitivity_error": 0.2}}
END
expect_rules many.json 10000

# At this speed, real delays are long. Every accepted picture is saved, and ends by sunrise.
expect_exit 0 "$PROGRAM" many.json --record dawn.json --dawn 10 --quiet --speed 1000
awk -F '[:,]' -v accepted="$(awk '{ print $3; exit }' out)" '
  /pointing/ { saved++; if ($8 + $10 > 0) late++ }
  END { exit !(saved > 0 && saved == accepted && !late) }
' dawn.json || { echo "the dawn breaks a rule: $(head -1 out)"; exit 1; }

# If nobody reads the progress, the evening goes on, and a signal still prints the results.
mkfifo unread
code=0
timeout --preserve-status 3 "$PROGRAM" many.json > out 2<> unread || code=$?
[ "$code" = 143 ] || { echo "expected exit code 143 after a signal, but got $code"; exit 1; }
grep -q '^Accepted pictures: [1-9]' out || { echo "no pictures are listed: $(head -3 out)"; exit 1; }

# While a run saves again and again, no other gets in. A kill leaves its pictures, and frees them.
"$PROGRAM" many.json --record busy.json --quiet --speed 10 > /dev/null &
saving=$!
trap 'kill -9 $saving 2> /dev/null' EXIT
until grep -q pointing busy.json 2> /dev/null; do kill -0 $saving; sleep 0.1; done
for _ in $(seq 100); do
  expect_exit 2 "$PROGRAM" many.json --record ./busy.json
  expect_text err "busy.json can't be used: it's in use"
done
kill -9 $saving
wait $saving || true
trap - EXIT
expect_exit 0 "$PROGRAM" many.json --record busy.json --quiet --speed 1000
expect_text out 'Already have'

# A device could be read for ever.
for name in unread /dev/zero; do
  expect_exit 2 "$PROGRAM" many.json --record $name
  expect_text err "the record $name can't be used"
done

expect_exit 2 "$PROGRAM" missing
expect_text err 'no such file or folder'

expect_exit 0 "$PROGRAM" --help
expect_text out usage
