#!/bin/sh
# Lists the floods in over a million readings with the built program, $PROGRAM. Then awk works them
# out again from convert's listing, and the two have to agree.
set -eu

example=$(dirname "$0")/../example
"$PROGRAM" make-up --from 1995-10-01 --to 2025-09-30 --interval 15m > readings.csv
run() {
  "$PROGRAM" "$@" "$example/ratings.csv" readings.csv --corrections "$example/corrections.csv"
}

# Each flood's start, end, peaks and excesses. A reading stands for 900 s, and 480 of them for 120 h.
run convert | awk -F, '
  function over(flow) { return flow > 100 ? int(flow * 1000 + 0.5) - 100000 : 0 }
  function finish() {
    if (last) printf "%s,%s,%.3f,%d,%.3f,%d\n",
      start, end, old_peak, (old_sum * 9 + 5) / 10, new_peak, (new_sum * 9 + 5) / 10
  }
  NR > 1 && ($5 >= 100 || $7 >= 100) {
    if (!last || NR - last > 480) {
      finish()
      start = $1
      old_peak = new_peak = old_sum = new_sum = old_dip = new_dip = 0
    }
    last = NR
    end = $1
    if ($5 > old_peak) old_peak = $5
    if ($7 > new_peak) new_peak = $7
    if (old_dip > old_peak) old_peak = old_dip
    if (new_dip > new_peak) new_peak = new_dip
    old_sum += over($5)
    new_sum += over($7)
    next
  }
  NR > 1 {
    if ($5 > old_dip) old_dip = $5
    if ($7 > new_dip) new_dip = $7
  }
  END { finish() }
' > expected
test "$(wc -l < expected)" -gt 30
run floods --threshold 100 | sed 1d | cut -d, -f1,2,5,9,12,16 | sort | diff expected -

# The most floods that there can be: each reading is one. Counting ranks in pairs would take hours.
run floods --threshold 0.001 --apart 0s --max-gap 0s | awk -F, '
  NR > 2 && ($12 > peak || ($12 == peak && $1 <= start)) { exit 1 }
  NR > 1 {
    if ($12 != peak) rank = NR - 1
    if ($12 > 0 && $14 != rank) exit 1
    peak = $12
    start = $1
  }
  END { if (NR != 1051969) exit 1 }
'
