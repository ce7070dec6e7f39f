#!/bin/sh
# Runs the built program, $PROGRAM, with its C module, on a real file.
set -eu

cat > drill.csv <<END
set,performer,x,y
1,T1,-2,30
1,T2,2,30
END

"$PROGRAM" sheets drill.csv --performer T2 > out
diff - out <<END
Performer T2
Set  Side to side                    Front to back
1    Side 2: 2 steps outside the 50  1.5 steps behind the front hash
END
