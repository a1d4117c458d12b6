#!/bin/sh
# Runs the built program on the largest toy, whose eight million settings it has to check, and then
# on the largest count.
set -eu

largest_toy='--seed 1 --discs 6 --rings 6 --spokes 24 --low 0 --high 99'
"$PROGRAM" largest $largest_toy > out
grep -qF 'just 1 of 7,962,624 settings makes 297 on every spoke' out
test "$(cat largest/discs-*.svg | grep -c 'class="disc"')" = 6

"$PROGRAM" largest $largest_toy --hint > out
diff - out <<'END'
Puzzle 1: just 1 of 7,962,624 settings makes 297 on every spoke.
Hint: blue disc (2nd lowest), arrow to B
Saved discs-1.svg, discs-2.svg, discs-3.svg, discs-4.svg, discs-5.svg, answer.svg
END

# These toys are of the usual size. slow/largest_stock.sh makes as many of the largest.
"$PROGRAM" largest --seed 1 --count 200 > out
diff - out <<'END'
Puzzles 1 to 211: in each, just 1 of 1,728 settings makes 20 on every spoke.
Passed over 57, 122, 123, 133, 138, 144, 148, 185, 200, 202, 206
Saved 200 toys on 300 sheets, toys.html, answers-1.svg, answers-2.svg, answers-3.svg, answers-4.svg, answers-5.svg
END
test "$(ls -A largest | wc -l)" -eq 306
test "$(cat largest/toys-*.svg | grep -c 'class="disc"')" = 800
