#!/bin/sh
# A run that can't write its output exits with 101, and has saved all of its sheets.
set -eu
if [ ! -c /dev/full ]; then
  echo "there's no /dev/full" > "$SKIP_FILE"
  exit 0
fi

for options in '--seed 7' '--seed 7 --count 3'; do
  "$PROGRAM" heard $options > out
  exit_code=0
  "$PROGRAM" unheard $options > /dev/full || exit_code=$?
  test "$exit_code" = 101
  diff -r heard unheard
done
