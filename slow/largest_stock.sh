#!/bin/sh
# Makes the largest stock, fails to put one toy over it, and then replaces it. This takes one to
# two minutes, so the gate leaves it out. Run it from the project's top, after `stet build`.
set -eu
program=${PROGRAM:-tmp/main}
folder=$(mktemp -d)
trap 'rm -r "$folder"' EXIT

"$program" "$folder" --seed 1 --count 200 --discs 6 --rings 6 --spokes 24 --low 0 --high 99 |
  grep -F 'Saved 200 toys on 1,000 sheets'
test "$(cat "$folder"/toys-*.svg | grep -c 'class="disc"')" = 1200
test "$(grep -c 'class="disc"' "$folder/toys.html")" = 1200

"$program" "$folder" --seed 1 2>&1 | grep -F 'holds a stock'
test "$(ls -A "$folder" | wc -l)" -eq 1006

"$program" "$folder" --seed 1 --count 2
test "$(ls -A "$folder" | wc -l)" -eq 5
