#!/bin/sh
# Tests `align` on pipes, redirected output and odd names. align_links.py has its symbolic links.
. "$(dirname "$0")/helpers.sh"

# Makes two profiles that are the same, and so get the same table, and a folder for those.
set_up() {
  build_wide
  cp wide.mprf twin.mprf
  mkdir tables
}

a_named_pipe_is_refused() {
  mkfifo tables/twin.cube
  expect_exit 1 timeout 60 "$PROGRAM" align wide.mprf twin.mprf -o tables
  test "$(ls -A tables)" = twin.cube
}

a_table_on_standard_output_moves_the_report() {
  expect_exit 0 "$PROGRAM" align wide.mprf twin.mprf -o tables
  "$PROGRAM" align wide.mprf twin.mprf -o tables > tables/wide.cube 2> err
  cmp err out
  cmp tables/wide.cube tables/twin.cube
}

a_name_need_not_be_utf8() {
  cp wide.mprf "$(printf 'B\374ro').mprf"
  expect_exit 0 "$PROGRAM" align wide.mprf B*ro.mprf -o tables
  cmp tables/wide.cube "tables/$(printf 'B\374ro').cube"
}

run_cases \
  a_named_pipe_is_refused \
  a_table_on_standard_output_moves_the_report \
  a_name_need_not_be_utf8
