#!/bin/sh
# On a 500 by 500 grid, a round of many long legs needs at most 1 GB more than with one stop. Run it
# by hand, from the project's top.
set -eu

stet build bench/long_legs.stet -o tmp/long_legs

megabytes() {
  tmp/long_legs "$1" "$2" > tmp/long_legs.txt
  cat tmp/long_legs.txt >&2
  awk '/^peak memory:/ { print $3 }' tmp/long_legs.txt
}

for round in "city 100" "city 300" "yards 100"; do
  set -- $round
  one=$(megabytes "$1" 1)
  many=$(megabytes "$1" "$2")
  test "$many" -le $((one + 1000))
done
