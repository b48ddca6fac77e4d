#!/bin/sh
# Tests the built program, $PROGRAM, on real files. It runs in an empty folder.
set -e

expect_exit() {
  expected_code=$1
  shift
  code=0
  "$PROGRAM" "$@" > stdout 2> stderr || code=$?
  if [ "$code" != "$expected_code" ]; then
    echo "$*: expected exit code $expected_code, but got $code: $(cat stderr)"
    exit 1
  fi
}

echo '{{name}} owes {{due}}.' > letter.txt
echo '[{"name": "../Zoë", "due": 0}, {"name": "Bob"}]' > people.json

# An empty folder will do, however its name is written.
mkdir out
expect_exit 1 letter.txt people.json out/
test "$(ls out/letters)" = '001-zoë.txt'
test "$(cat out/letters/*)" = '../Zoë owes 0.'
grep -qF 'due is missing' out/report.txt

# Neither a folder with files in it nor an input is replaced.
expect_exit 3 letter.txt people.json out
expect_exit 3 letter.txt people.json letter.txt
test "$(cat letter.txt)" = '{{name}} owes {{due}}.'

echo '{{#piece hello}}Hello, {{name}}.{{/piece}}' > pieces.txt
echo '{{> hello}}' > short.txt
expect_exit 0 short.txt people.json greetings --pieces pieces.txt
test "$(cat greetings/letters/002-bob.txt)" = 'Hello, Bob.'

expect_exit 2 letter.txt people.json
expect_exit 0 --help
grep -q usage stdout
grep -q -e --no-numbers stdout
