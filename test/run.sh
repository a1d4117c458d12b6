#!/bin/sh
# Runs the built program on the largest toy, whose eight million settings it has to check.
set -eu

"$PROGRAM" largest --seed 1 --discs 6 --rings 6 --spokes 24 --low 0 --high 99 > out
grep -qF 'just 1 of 7,962,624 settings makes 297 on every spoke' out
test "$(cat largest/discs-*.svg | grep -c 'class="disc"')" = 6
