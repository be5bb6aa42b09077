#!/bin/sh
# On a 500 by 500 grid, each of the benchmark's four rounds of 100 stops takes under two seconds.
set -eu
. test/limits.sh

stet build bench/rounds.stet -o tmp/rounds
tmp/rounds 500 100 > tmp/rounds.txt
cat tmp/rounds.txt
expect_under 2000 ms 4 < tmp/rounds.txt
