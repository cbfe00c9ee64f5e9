#!/bin/sh
# Tests that the built program edits a profile, and gives its help and its exit codes.
. "$(dirname "$0")/helpers.sh"

set_up() { build_wide; }

a_broken_curve_is_mended_from_one_that_shared_its_block() {
  expect_exit 0 "$PROGRAM" inspect wide.mprf
  expect_text out 'shares bytes with rcrv'

  expect_exit 0 "$PROGRAM" set wide.mprf gcrv 0 0.6 0.4 1
  expect_exit 1 "$PROGRAM" link wide.mprf wide.mprf -o table.cube
  expect_text err 'curve gcrv runs backward'
  test ! -e table.cube

  expect_exit 0 "$PROGRAM" set wide.mprf gcrv "$("$PROGRAM" get wide.mprf rcrv)"
  expect_exit 0 "$PROGRAM" link wide.mprf wide.mprf -o table.cube
  expect_text out ': 0 of 4,913 sampled colors'
}

a_missing_file_exits_with_2() {
  expect_exit 2 "$PROGRAM" build missing.csv -o missing.mprf
  expect_text err 'no such file or folder'
}

help_is_printed() {
  expect_exit 0 "$PROGRAM" --help
  expect_text out usage
}

run_cases \
  a_broken_curve_is_mended_from_one_that_shared_its_block \
  a_missing_file_exits_with_2 \
  help_is_printed
