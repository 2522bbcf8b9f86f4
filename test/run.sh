#!/bin/sh
# Tests the output and exit codes of the built program, $PROGRAM.
set -eu

work=$(mktemp -d)
trap 'rm -rf "$work"' EXIT
cd "$work"

# Runs a command, saves what it prints in the files out and err, and checks its exit code.
expect_exit() {
  expected_code=$1
  shift
  code=0
  "$@" > out 2> err || code=$?
  if [ "$code" != "$expected_code" ]; then
    echo "$*: expected exit code $expected_code, but got $code: $(cat err)"
    exit 1
  fi
}

expect_text() {
  grep -qF -- "$2" "$1" || { echo "expected '$2' in $1, but got: $(cat "$1")"; exit 1; }
}

cat > survey.json <<'END'
{"channels": [{"channel": 1, "width": 20, "range": {"low": 2401, "high": 2423}}],
 "forbidden": [{"low": 2450, "high": 2500}],
 "radios": [{"name": "hall", "current": {"channel": 1, "width": 20}, "pinned": true}]}
END
expect_exit 0 "$PROGRAM" survey.json
expect_text out 'Changed 0 of 1 radio.'

sed s/2450/2423/ survey.json > conflict.json
expect_exit 1 "$PROGRAM" conflict.json
expect_text err 'conflict: hall is pinned'
test ! -s out

expect_exit 2 "$PROGRAM" missing
expect_text err 'no such file or folder'

# Output that couldn't be written has its own exit code, whichever kind it is.
if [ -c /dev/full ]; then
  for arguments in survey.json 'survey.json --json' 'conflict.json --json' --help; do
    expect_exit 3 sh -c '"$0" $1 > /dev/full' "$PROGRAM" "$arguments"
    expect_text err 'the output is incomplete'
  done
fi

expect_exit 0 "$PROGRAM" --help
expect_text out usage
