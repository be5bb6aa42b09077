#!/bin/sh
# With even streets or uneven, the round between two cities takes under five seconds, and each of
# those along an avenue or with a long way round takes under two.
set -eu

stet build bench/hard_rounds.stet -o tmp/hard_rounds
timeout 120 tmp/hard_rounds > tmp/hard_rounds.txt
cat tmp/hard_rounds.txt
test "$(grep -Ec 'two cities: .* in ([0-9.]+ms|[1-4](\.[0-9]+)?s)$' tmp/hard_rounds.txt)" -eq 2
test "$(grep -v 'two cities' tmp/hard_rounds.txt | grep -Ec ' in ([0-9.]+ms|1(\.[0-9]+)?s)$')" -eq 8
