#!/bin/sh
# Aligns eight screens on the largest grid, through the built program, $PROGRAM. Run it in an empty
# folder. It takes a few minutes, and the tables take 3.6 GB.
set -eu

cat > screen.csv <<END
red,green,blue,X,Y,Z
0,0,0,0,0,0
255,0,0,41,21,2
0,255,0,36,72,12
0,0,255,18,7,95
END
for n in 1 2 3 4 5 6 7 8; do "$PROGRAM" build screen.csv -o "$n.mprf"; done

# The second screen's blue is weak, and the third's red is dull.
"$PROGRAM" set 2.mprf mtrx 65.6 33.6 3.2 57.6 115.2 19.2 14.4 5.6 76
"$PROGRAM" set 3.mprf mtrx 51.36 29.52 3.12 43.2 86.4 14.4 21.6 8.4 114
"$PROGRAM" align ./?.mprf -o . --grid 256 > report

grep -qx 'Shared white: 80 cd/m²' report
test "$(grep -c ': 0 of 16,777,216 sampled colors' report)" = 8
for n in 1 2 3 4 5 6 7 8; do test "$(wc -l < "$n.cube")" = 16777218; done
test "$(tail -n 1 2.cube)" = '0.729732 0.729732 1.000000'
rm ./?.cube
