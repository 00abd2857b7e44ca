#!/bin/sh
# Runs the built program, $PROGRAM, on piped answers. It starts in an empty folder.
set -eu

expect_count() {
  found=$(grep -c -- "$2" report || true)
  [ "$found" = "$1" ] || { echo "expected '$2' $1 times, but found it $found times"; exit 1; }
}

# The example in README.md.
printf '%s\n' narrow Tanker power Petrel sail no 'red 40' 'green 50' following confined |
  "$PROGRAM" > report 2> questions
expect_count 1 'Gives way   Tanker$'
expect_count 1 'Stands on   Petrel$'
expect_count 1 'Petrel is not to impede Tanker$'

# An unfinished scenario is an error, and prints no report.
code=0
printf '%s\n' open A power | "$PROGRAM" > report 2> questions || code=$?
[ "$code" = 1 ] && [ ! -s report ] || { echo "an unfinished scenario exited with $code"; exit 1; }

# So is a typo, even if the lines after it would never start a scenario.
code=0
printf '%s\n' opne A power B power no 045 315 | "$PROGRAM" > report 2> questions || code=$?
[ "$code" = 1 ] && [ ! -s report ] || { echo "a typo exited with $code"; exit 1; }
grep -q '^keepclear: line 1: ' questions || { echo "a typo's line wasn't named"; exit 1; }

# Input that can't be read, or a report that can't be written, isn't taken for success.
code=0
"$PROGRAM" < . > report 2> questions || code=$?
[ "$code" = 2 ] || { echo "unreadable input exited with $code"; exit 1; }
if [ -w /dev/full ]; then
  code=0
  printf '%s\n' open A power B power no 40 320 | "$PROGRAM" > /dev/full 2> questions || code=$?
  [ "$code" = 2 ] || { echo "a lost report exited with $code"; exit 1; }
fi

# A fleet far larger than any class would enter gets an answer for every pair.
vessels=200
pairs=$((vessels * (vessels - 1) / 2))
{
  printf '%s\n' open '' power
  for _ in $(seq 3 "$vessels"); do printf '%s\n' '' power yes; done
  printf '%s\n' '' power no
  for _ in $(seq "$pairs"); do printf '%s\n' 040 320; done
} | "$PROGRAM" > report 2> questions
expect_count "$pairs" 'Rule 15:'
expect_count $((vessels - 1)) 'Gives way   Vessel 1$'
