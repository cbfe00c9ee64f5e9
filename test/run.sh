#!/bin/sh
# Tests the output and exit codes of the built program, $PROGRAM. It runs in an empty folder.
set -eu

# Runs a command, saves what it prints in the files out and err, and checks its exit code.
expect_exit() {
  expected_code=$1
  shift
  code=0
  "$@" > out 2> err || code=$?
  if [ "$code" != "$expected_code" ]; then
    echo "$*: expected exit code $expected_code, but got $code: $(cat err)"
    exit 1
  fi
}

expect_text() {
  grep -qF -- "$2" "$1" || { echo "expected '$2' in $1, but got: $(cat "$1")"; exit 1; }
}

cat > wide.csv <<END
red,green,blue,X,Y,Z
0,0,0,0,0,0
255,0,0,48.66,22.90,0
0,255,0,26.57,69.17,4.51
0,0,255,19.82,7.93,104.39
END
expect_exit 0 "$PROGRAM" build wide.csv -o wide.mprf
expect_exit 0 "$PROGRAM" inspect wide.mprf
expect_text out 'shares bytes with rcrv'

# Break one of the three curves that share a block, and then mend it from another.
expect_exit 0 "$PROGRAM" set wide.mprf gcrv 0 0.6 0.4 1
expect_exit 1 "$PROGRAM" link wide.mprf wide.mprf -o table.cube
expect_text err 'curve gcrv runs backward'
test ! -e table.cube
expect_exit 0 "$PROGRAM" set wide.mprf gcrv "$("$PROGRAM" get wide.mprf rcrv)"
expect_exit 0 "$PROGRAM" link wide.mprf wide.mprf -o table.cube
expect_text out ': 0 of 4,913 sampled colors'

# However a table is sent to standard output, nothing follows it, and its report isn't lost.
cp wide.mprf dim.mprf
expect_exit 0 "$PROGRAM" set dim.mprf rcrv 0 0.5
expect_exit 0 "$PROGRAM" link wide.mprf dim.mprf -o table.cube --grid 2
mv out report
ln -s /dev/stdout alias
for name in /dev/stdout /dev/fd/1 alias out; do
  expect_exit 0 "$PROGRAM" link wide.mprf dim.mprf -o "$name" --grid 2
  cmp out table.cube
  cmp err report
done
for name in /dev/stdout /dev/fd/1 alias; do
  "$PROGRAM" link wide.mprf dim.mprf -o "$name" --grid 2 2> err | cmp - table.cube
  cmp err report
done

# A table that's sent to a stream follows what the stream's file holds, and replaces nothing.
cat wide.csv table.cube > both
for name in /dev/stdout /dev/fd/1 /proc/self/fd/1 alias; do
  cp wide.csv log
  "$PROGRAM" link wide.mprf dim.mprf -o "$name" --grid 2 >> log 2> err
  cmp log both
  cmp err report
done
for name in /dev/stderr /dev/fd/2; do
  cp wide.csv log
  "$PROGRAM" link wide.mprf dim.mprf -o "$name" --grid 2 2>> log | cmp - report
  cmp log both
done

# Runs a link whose standard output is added to a file, and checks that it leaves the file alone.
expect_kept() {
  cp "$1" log
  expect_exit 1 sh -c '"$PROGRAM" link wide.mprf dim.mprf -o "$0" --grid 2 >> log' "$2"
  expect_text err "$2: a table can"
  cmp log "$1"
}

# A file isn't a stream just because one is redirected to it, and a profile is never added to.
ln -s log shortcut
expect_kept wide.csv log
expect_kept wide.csv shortcut
expect_kept wide.mprf /dev/stdout

# A named pipe is written, and not read.
mkfifo pipe
timeout 60 cat pipe > piped &
expect_exit 0 timeout 60 "$PROGRAM" link wide.mprf dim.mprf -o pipe --grid 2
wait
cmp piped table.cube

# Any other table leaves the report on standard output, even if both are thrown away.
"$PROGRAM" link wide.mprf dim.mprf -o table.cube --grid 2 | cmp - report
"$PROGRAM" link wide.mprf dim.mprf -o /dev/null --grid 2 > /dev/null 2> err
test ! -s err

# Align follows a link that names its folder in full, but doesn't write to a pipe or leave the folder.
cp wide.mprf twin.mprf
mkdir tables
ln -s "$PWD/tables/wide.cube" tables/twin.cube
expect_exit 2 "$PROGRAM" align wide.mprf twin.mprf -o tables/
expect_text err 'two tables would be one file'
ln -sf "$PWD/table.cube" tables/twin.cube
expect_exit 1 "$PROGRAM" align wide.mprf twin.mprf -o tables
echo "monlink: tables/twin.cube: it's a link that can't be followed inside the folder" | cmp - err
rm tables/twin.cube
mkfifo tables/twin.cube
expect_exit 1 timeout 60 "$PROGRAM" align wide.mprf twin.mprf -o tables
test "$(ls -A tables)" = twin.cube
for broken in "$PWD/tables/old/" "$PWD/tables/old/." old/ old/.; do
  ln -sf "$broken" tables/twin.cube
  expect_exit 1 "$PROGRAM" align wide.mprf twin.mprf -o tables
  echo "monlink: tables/twin.cube: it's a link that can't be followed inside the folder" | cmp - err
  test "$(ls -A tables)" = twin.cube
done
ln -sf "$PWD/tables/real" tables/twin.cube
expect_exit 0 "$PROGRAM" align wide.mprf twin.mprf -o tables
cmp tables/wide.cube tables/real

# Its report isn't lost if a table takes standard output.
"$PROGRAM" align wide.mprf twin.mprf -o tables > tables/wide.cube 2> err
cmp err out
cmp tables/wide.cube tables/real

# A name needn't be UTF-8.
cp wide.mprf "$(printf 'B\374ro').mprf"
expect_exit 0 "$PROGRAM" align wide.mprf B*ro.mprf -o tables
cmp tables/wide.cube "tables/$(printf 'B\374ro').cube"

expect_exit 2 "$PROGRAM" build missing.csv -o missing.mprf
expect_text err 'no such file or folder'

expect_exit 0 "$PROGRAM" --help
expect_text out usage
