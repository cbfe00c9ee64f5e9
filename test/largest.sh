#!/bin/sh
# Runs the largest grid, and a profile with a huge directory, through the built program.
set -e

cat > screen.csv <<END
red,green,blue,X,Y,Z
0,0,0,0,0,0
255,0,0,41,21,2
0,255,0,36,72,12
0,0,255,18,7,95
END
"$PROGRAM" build screen.csv -o first
"$PROGRAM" build screen.csv -o second

# The second screen's red is 0.1% dimmer, so it lacks just the colors whose red is 255. The table is
# about 450 MB, so it goes through a pipe.
"$PROGRAM" set second mtrx 40.959 20.979 1.998 36 72 12 18 7 95
"$PROGRAM" link first second --grid 256 -o /dev/stdout 2>&1 | awk '
  /^[01]/ { entries++ }
  /^#ff/ { listed++ }
  /^Clipped/ { counted = $7 }
  END { print entries, listed, counted }
' > counts
echo '16777216 65536 65,536' | diff - counts

# A million unknown tags overlap in 2 MB of data. A copy for each would take a terabyte.
python3 - > crowded <<END
import struct, sys
n = 1_000_000
directory = b"".join(struct.pack(">III", i, i, n) for i in range(n))
data = bytes(i % 251 for i in range(2 * n))
header = b"MPRF" + struct.pack(">II", 1, n)
sys.stdout.buffer.write(header + directory + struct.pack(">I", len(data)) + data)
END
cp crowded original
"$PROGRAM" set crowded name Crowded 2> warnings
test "$("$PROGRAM" inspect crowded | grep -c 'shares bytes')" = 1000000
"$PROGRAM" remove crowded name 2> warnings
cmp original crowded
