#!/bin/sh
# With even streets or uneven, the round between two cities takes under five seconds, and each of
# those along an avenue or with a long way round takes under two.
set -eu
. test/limits.sh

stet build bench/far_ways_in.stet -o tmp/far_ways_in
timeout 120 tmp/far_ways_in > tmp/far_ways_in.txt
cat tmp/far_ways_in.txt
grep 'two cities' tmp/far_ways_in.txt | expect_under 5000 ms 2
grep -v 'two cities' tmp/far_ways_in.txt | expect_under 2000 ms 8
