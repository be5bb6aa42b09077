#!/bin/sh
# On a 500 by 500 grid, a round of many long legs needs at most 1 GB more than with one stop. Run it
# by hand, from the project's top.
set -eu

stet build bench/long_legs.stet -o tmp/long_legs

megabytes() {
  line=$(tmp/long_legs "$1" "$2")
  echo "$1, with $2: $line" >&2
  echo "$line" | sed -E 's/.* ([0-9]+) MB$/\1/'
}

for round in "city 100" "city 300" "yards 100"; do
  set -- $round
  one=$(megabytes "$1" 1)
  many=$(megabytes "$1" "$2")
  test $((many - one)) -le 1000
done
