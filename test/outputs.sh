#!/bin/sh
# Runs the built program, $PROGRAM, with real links and an output that can't be written.
set -eu

echo '1 2' > grid
printf '%s\n' 'depot 1 1 Yard' 'address 2 1 Farm' > places

# Takes the exit code that's expected, and then the picture's name and any other options.
expect_exit() {
  expected=$1 code=0
  shift
  "$PROGRAM" grid places -o "$@" 2> message || code=$?
  [ "$code" = "$expected" ] || { echo "expected exit code $expected for $*, but got $code" >&2; exit 1; }
}

# The picture can't overwrite an input under another name.
ln -s grid symbolic
ln grid hard
for name in symbolic hard; do
  expect_exit 2 "$name"
  grep -qxF "isochrone: $name: the picture would overwrite an input" message
  [ "$(cat grid)" = '1 2' ]
done

echo 'shut Yard' > closures
ln -s closures alias
: > empty
for options in '-c closures' '-c closures -c empty' '-c empty -c closures'; do
  expect_exit 2 alias $options
  grep -qxF 'isochrone: closures: the picture would overwrite an input' message
  [ "$(cat closures)" = 'shut Yard' ]
done

# A table that's lost is an error.
expect_exit 3 map.svg > /dev/full
expect_exit 3 map.svg -c closures > /dev/full
