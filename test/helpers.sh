# What the shell scripts share. They test the built program, $PROGRAM, and run in an empty folder.
set -eu

# Runs a command, saves what it prints in the files out and err, and checks its exit code.
expect_exit() {
  expected_code=$1
  shift
  code=0
  "$@" > out 2> err || code=$?
  if [ "$code" != "$expected_code" ]; then
    echo "$*: expected exit code $expected_code, but got $code: $(cat err)"
    exit 1
  fi
}

expect_text() {
  grep -qF -- "$2" "$1" || { echo "expected '$2' in $1, but got: $(cat "$1")"; exit 1; }
}

# Makes wide.csv and wide.mprf, whose three curves share a block.
build_wide() {
  cat > wide.csv <<END
red,green,blue,X,Y,Z
0,0,0,0,0,0
255,0,0,48.66,22.90,0
0,255,0,26.57,69.17,4.51
0,0,255,19.82,7.93,104.39
END
  expect_exit 0 "$PROGRAM" build wide.csv -o wide.mprf
}

# Runs each of these functions in a folder of its own, after the script's `set_up`.
run_cases() {
  for case_name in "$@"; do
    echo "$case_name"
    mkdir "$case_name"
    (cd "$case_name"; set_up; "$case_name")
  done
}
