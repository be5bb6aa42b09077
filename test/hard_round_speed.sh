#!/bin/sh
# With even streets or uneven, the round between two cities takes under five seconds, and each of
# those along an avenue or with a long way round takes under two.
set -eu
. test/limits.sh

stet build bench/hard_rounds.stet -o tmp/hard_rounds
timeout 120 tmp/hard_rounds > tmp/hard_rounds.txt
cat tmp/hard_rounds.txt
grep 'two cities' tmp/hard_rounds.txt | expect_under 5000 ms 2
grep -v 'two cities' tmp/hard_rounds.txt | expect_under 2000 ms 8
