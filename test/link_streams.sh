#!/bin/sh
# Tests where `link`'s table and report go, when -o names a stream, a pipe or a redirected file.
. "$(dirname "$0")/helpers.sh"

# Makes two profiles, the table.cube and the report that they give, and an alias of standard output.
set_up() {
  build_wide
  cp wide.mprf dim.mprf
  expect_exit 0 "$PROGRAM" set dim.mprf rcrv 0 0.5
  expect_exit 0 link_to table.cube
  mv out report
  ln -s /dev/stdout alias
}

link_to() { "$PROGRAM" link wide.mprf dim.mprf -o "$1" --grid 2; }

a_table_on_standard_output_moves_the_report() {
  for name in /dev/stdout /dev/fd/1 alias out; do
    expect_exit 0 link_to "$name"
    cmp out table.cube
    cmp err report
  done
  for name in /dev/stdout /dev/fd/1 alias; do
    link_to "$name" 2> err | cmp - table.cube
    cmp err report
  done
}

# That holds even if both are thrown away.
any_other_table_leaves_the_report_on_standard_output() {
  link_to table.cube | cmp - report
  link_to /dev/null > /dev/null 2> err
  test ! -s err
}

a_table_on_a_stream_follows_what_its_file_holds() {
  cat wide.csv table.cube > both
  for name in /dev/stdout /dev/fd/1 /proc/self/fd/1 alias; do
    cp wide.csv log
    link_to "$name" >> log 2> err
    cmp log both
    cmp err report
  done
  for name in /dev/stderr /dev/fd/2; do
    cp wide.csv log
    link_to "$name" 2>> log | cmp - report
    cmp log both
  done
}

link_adding_to_log() { link_to "$1" >> log; }

# Runs a link whose standard output is added to a copy of a file, and checks that it's left alone.
expect_kept() {
  cp "$1" log
  expect_exit 1 link_adding_to_log "$2"
  expect_text err "$2: a table can"
  cmp log "$1"
}

a_file_is_not_a_stream_because_one_is_redirected_to_it() {
  ln -s log shortcut
  expect_kept wide.csv log
  expect_kept wide.csv shortcut
}

a_profile_is_never_added_to() { expect_kept wide.mprf /dev/stdout; }

a_named_pipe_is_written_and_not_read() {
  mkfifo pipe
  timeout 60 cat pipe > piped &
  expect_exit 0 timeout 60 "$PROGRAM" link wide.mprf dim.mprf -o pipe --grid 2
  wait
  cmp piped table.cube
}

run_cases \
  a_table_on_standard_output_moves_the_report \
  any_other_table_leaves_the_report_on_standard_output \
  a_table_on_a_stream_follows_what_its_file_holds \
  a_file_is_not_a_stream_because_one_is_redirected_to_it \
  a_profile_is_never_added_to \
  a_named_pipe_is_written_and_not_read
