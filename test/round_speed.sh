#!/bin/sh
# On a 500 by 500 grid, each of the benchmark's four rounds of 100 stops takes under two seconds.
set -eu

stet build bench/rounds.stet -o tmp/rounds
tmp/rounds 500 100 > tmp/rounds.txt
cat tmp/rounds.txt
test "$(grep -Ec ' in ([0-9.]+ms|1(\.[0-9]+)?s)$' tmp/rounds.txt)" -eq 4
