#!/bin/sh
# Runs the built program, $PROGRAM, with its C module, on a real file.
set -eu

cat > drill.csv <<END
set,performer,x,y
1,T1,-2,30
1,T2,2,30
END

"$PROGRAM" sheets drill.csv --performer T2 > out
diff - out <<END
Performer T2
Set  Side to side                    Front to back
1    Side 2: 2 steps outside the 50  1.5 steps behind the front hash
END

# Sheets that couldn't be written mustn't look like success, or like a mere warning.
if [ -w /dev/full ]; then
  printf 'set,performer,x,y\n1,A,0,0\n1,B,0,0\n' > crowded.csv
  status=0
  "$PROGRAM" sheets crowded.csv > /dev/full 2> errors || status=$?
  [ "$status" -eq 3 ]
  grep -qx 'coords: on one spot in set 1: A, B' errors
  grep -q 'the output is incomplete' errors
fi
