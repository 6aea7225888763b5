#!/bin/sh
# Runs over a million readings through the built program, $PROGRAM, with the example's corrections
# all fading from 1.5 m to 3.5 m. Low water has to get what it gets with no fades, and high water
# what it gets with no corrections.
set -eu

example=$(dirname "$0")/../example
"$PROGRAM" make-up --from 1995-10-01 --to 2025-09-30 --interval 15m > readings.csv
sed '1s/$/,fade_from,fade_to/; 2,$s/$/,1.5,3.5/' "$example/corrections.csv" > fading.csv

convert() {
  "$PROGRAM" convert "$example/ratings.csv" readings.csv "$@"
}

convert --corrections fading.csv > faded.out
convert --corrections "$example/corrections.csv" > whole.out
convert > none.out

# Each line then has the height, and the three listings' lines.
cut -d, -f2 faded.out | paste -d ' ' - faded.out whole.out none.out | awk '
  NR == 1 { next }
  $1 <= 1.5 && $3 != $4 { low++ }
  $1 >= 3.5 && $3 != $4 { high++ }
  $2 != $3 && $2 != $4 { between++ }
  ($1 <= 1.5 && $2 != $3) || ($1 >= 3.5 && $2 != $4) { print; wrong++ }
  END { exit wrong || !low || !high || !between || NR != 1051969 }
'
