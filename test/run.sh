#!/bin/sh
# Runs the built program, $PROGRAM, and so the built C module, on real files in an empty folder.
set -eu

printf 'from,height,flow\n2000-01-01,1,10\n2000-01-01,4,160\n' > ratings.csv
printf 'time,height\n2000-06-01T00:00:00Z,2\n2000-06-02T00:00:00Z,5\n' > readings.csv
cat > expected <<'END'
time,height,table,shift,old_flow,old_basis,new_flow,new_basis
2000-06-01T00:00:00Z,2.000,2000-01-01,0.000,60.000,table,40.000,table
2000-06-02T00:00:00Z,5.000,2000-01-01,0.000,210.000,estimate,250.000,estimate
END

"$PROGRAM" convert ratings.csv readings.csv > out
diff expected out

code=0
"$PROGRAM" convert ratings.csv missing.csv 2> err || code=$?
test "$code" = 2
grep -q 'no such file or folder' err

# Output that's lost to a full disk mustn't pass for success.
if [ -c /dev/full ]; then
  for command in convert compare 'floods --threshold 50'; do
    code=0
    "$PROGRAM" $command ratings.csv readings.csv > /dev/full 2> err || code=$?
    test "$code" = 3
    grep -q 'the output is incomplete' err
  done
fi
