#!/bin/sh
# Tests the output and exit codes of the built program, $PROGRAM. It runs in an empty folder.
set -eu

# Runs a command, saves what it prints in the files out and err, and checks its exit code.
expect_exit() {
  expected_code=$1
  shift
  code=0
  "$@" > out 2> err || code=$?
  if [ "$code" != "$expected_code" ]; then
    echo "$*: expected exit code $expected_code, but got $code: $(cat err)"
    exit 1
  fi
}

expect_text() {
  grep -qF -- "$2" "$1" || { echo "expected '$2' in $1, but got: $(cat "$1")"; exit 1; }
}

cat > store.json <<'END'
{"loop_capacity": 1, "release_seconds": 5, "ride_seconds": 30,
 "flights": [{"name": "AM", "closes": 600}, {"name": "PM", "closes": 69}],
 "lanes": [{"name": "L1", "capacity": 2,
            "bags": [{"tag": "a", "flight": "AM"}, {"tag": "b", "flight": "PM"}]}]}
END

expect_exit 0 "$PROGRAM" store.json AM
expect_text out '1 delivered, 1 stored, 0 diverted, 0 missed'

expect_exit 1 "$PROGRAM" - AM PM < store.json
expect_text out '1 delivered, 0 stored, 0 diverted, 1 missed'

expect_exit 2 "$PROGRAM" missing AM
expect_text err 'no such file or folder'

if [ -w /dev/full ]; then
  expect_exit 3 sh -c '"$PROGRAM" store.json AM > /dev/full'
  expect_text err 'the report is incomplete'
fi

expect_exit 0 "$PROGRAM" --help
expect_text out usage
