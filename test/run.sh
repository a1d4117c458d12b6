#!/bin/sh
# Runs the built program on the largest toy, whose eight million settings it has to check.
set -eu

"$PROGRAM" largest --seed 1 --discs 6 --rings 6 --spokes 24 --low 0 --high 99 > out
grep -qF 'just 1 of 7,962,624 settings makes 297 on every spoke' out
test "$(cat largest/discs-*.svg | grep -c 'class="disc"')" = 6

# The most toys, of the usual size. slow/largest_stock.sh makes as many of the largest.
"$PROGRAM" largest --seed 1 --count 200 > out
grep -qF 'Saved 200 toys on 300 sheets' out
test "$(ls -A largest | wc -l)" -eq 306
test "$(cat largest/toys-*.svg | grep -c 'class="disc"')" = 800
