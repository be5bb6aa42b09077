#!/bin/sh
# On a 500 by 500 grid, with up to a million edges driven, a reroute takes about as long as a search
# from the vehicle's place plus a check of those edges. A limit of five times allows for noise.
set -eu
. test/limits.sh

stet build bench/reroutes.stet -o tmp/reroutes
tmp/reroutes 500 1000000 > tmp/reroutes.txt
cat tmp/reroutes.txt
expect_under 500 % 4 < tmp/reroutes.txt
