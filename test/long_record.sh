#!/bin/sh
# Runs thirty years of quarter-hourly readings, over a million, through the built program, $PROGRAM.
# Then awk works out the report's totals again from the listing, and the two have to agree.
set -eu

example=$(dirname "$0")/../example
"$PROGRAM" make-up --from 1995-10-01 --to 2025-09-30 --interval 15m > readings.csv
for command in convert compare; do
  "$PROGRAM" $command "$example/ratings.csv" readings.csv \
    --corrections "$example/corrections.csv" > $command.out
done

test "$(wc -l < convert.out)" -eq 1051969

# Prints the volume in cubic metres, whether it's an estimate, and the peak, for a column of flows.
# Whole litres add up exactly in awk's floats.
totals() {
  awk -F, -v column="$1" '
    NR > 1 {
      litres = int($column * 1000 + 0.5)
      if (NR > 2) sum += last + litres
      last = litres
      if (litres > peak) peak = litres
      if ($(column + 1) == "estimate") mark = "e"
    }
    END { printf "%.0f %s %.3f\n", int((sum * 450 + 500) / 1000), mark, peak / 1000 }
  ' convert.out
}

tr -d , < compare.out > report
read -r old_volume old_mark old_peak <<END
$(totals 5)
END
read -r new_volume new_mark new_peak <<END
$(totals 7)
END

grep -Eq "^ All +10958.0 +$old_volume $old_mark +$new_volume $new_mark " report
grep -Eq "^ +1 +1 .* $old_peak e .* $new_peak e " report

# The counts of estimates, and each water year's marks, are also the listing's.
old_estimates=$(grep -c ',estimate,' convert.out)
new_estimates=$(grep -c ',estimate$' convert.out)
grep -qx "Beyond the table: $old_estimates by the old method $new_estimates by the new" report

awk -F, '
  NR > 1 {
    year = substr($1, 1, 4) + (substr($1, 6, 2) + 0 >= 10)
    if ($6 == "estimate") older[year] = either[year] = " e"
    if ($8 == "estimate") newer[year] = either[year] = " e"
  }
  END {
    for (year = 1996; year <= 2025; year++)
      print "^" year " +[0-9.]+ +[0-9]+" older[year] " +[0-9]+" newer[year] " +[^ ]+%" either[year] "$"
  }
' convert.out > patterns
test "$(grep -Ecf patterns report)" -eq 30

# Without --top, each of the two lists has five differences.
test "$(grep -c ':00Z' report)" -eq 10
