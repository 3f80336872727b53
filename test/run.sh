#!/bin/sh
# Tests the built program, $PROGRAM, on real devices, pipes and files. Each check makes its own
# files in its own folder. The list of checks is at the end.
set -eu

# Running the program

# Runs it with these arguments, and saves its exit code in the file `code`.
run() {
  if "$PROGRAM" "$@"; then echo 0 > code; else echo $? > code; fi
}

# Runs it on the file or the dash in $2, and calls the function $1 when the heading arrives. A long
# file's table is far more than a pipe holds, so the run is then still near its start. The rows go
# to the file `rows`, and the messages to `err`.
run_and_meanwhile() {
  run "$2" 2> err | { read -r _; "$1"; cat > rows; }
}

# Expectations

fail() { echo "$1" >&2; exit 1; }
expect_code() { [ "$(cat code)" = "$1" ] || fail "the exit code is $(cat code), not $1"; }
expect_same() { cmp "$1" "$2" || fail "$1 differs from $2"; }
expect_empty() { [ ! -s "$1" ] || fail "$1 isn't empty: $(cat "$1")"; }
expect_match() { grep -q "$2" "$1" || fail "$1 has no line that matches $2"; }
expect_line_count() { [ "$(wc -l < "$1")" -eq "$2" ] || fail "$1 doesn't have $2 lines"; }

# Expects the file $1 to have just the lines that follow.
expect_lines() {
  actual=$1
  shift
  printf '%s\n' "$@" | diff - "$actual" || fail "$actual has the wrong lines"
}

# Inputs, which are written to standard output. All have three bins from -1 phi.

heading='sample,phi -1 to 0,phi 0 to 1,phi 1 to 2'
sound_row='7,3334,3333,3333'

# $1 is the four bytes of the record count.
header() { printf "LSZ1$1"'\360\330\377\377\020\047\003\000'; }

sound_record() { printf '\007\000\000\000\125\065\125\065\125\065'; }    # 7: a third in each bin
refused_record() { printf '\010\000\000\000\000\064\000\064\000\176'; }  # 8: ends with a NaN
suspect_record() { printf '\011\000\000\000\000\064\000\064\000\064'; }  # 9: a quarter in each bin

# A file of the two records that are named.
file_of() { header '\002\000\000\000'; "$1"; "$2"; }

# These pass a file of two records on, at the length that they're named for.
intact() { cat; }
cut_short() { head -c 30; }
too_long() { cat; file_of sound_record refused_record; }

long_count=131072
long_file() {
  sound_record > records
  for _ in $(seq 17); do cat records records > twice && mv twice records; done
  header '\000\000\002\000'
  cat records
}

expect_long_table() {
  yes "$sound_row" | head -n "$long_count" > expected
  expect_same rows expected
}

# Sets a file's time back, so that a change is seen however coarse the disk's clock is.
backdate() { touch -t 202001010000 "$1"; }

# Checks of the output

rows_and_refusals_go_to_different_streams() {
  file_of sound_record refused_record > in
  run in > out 2> err
  expect_code 1
  expect_lines out "$heading" "$sound_row"
  expect_lines err 'refused sample 8 at byte 26: the fraction for phi 1 to 2 is NaN'
}

a_refusal_keeps_its_place_in_a_shared_stream() {
  file_of sound_record refused_record > in
  run in > both 2>&1
  expect_code 1
  cut -c 1-7 both > starts
  expect_lines starts sample, 7,3334, refused
}

a_warning_comes_before_its_row_in_a_shared_stream() {
  file_of suspect_record sound_record > in
  run in > both 2>&1
  expect_code 0
  cut -c 1-7 both > starts
  expect_lines starts sample, suspect 9,3334, 7,3334,
}

# Checks of lost output. $1 is the options, and any $2 gives the file its length.

a_lost_table_exits_with_3() {
  file_of sound_record refused_record | "$2" > in
  run $1 in > /dev/full 2> err
  expect_code 3
  expect_match err 'the table is incomplete'
}

a_lost_refusal_exits_with_3() {
  file_of refused_record sound_record | "$2" > in
  run $1 in > out 2> /dev/full
  expect_code 3
}

the_table_is_finished_after_a_lost_refusal() {
  file_of refused_record sound_record > in
  run $1 in > out 2> /dev/full
  case $1 in
    '') expect_lines out "$heading" "$sound_row" ;;
    --summary) expect_match out '^7,1.000,' ;;
    *) expect_lines out 'sample,phi -1 to 1,phi 1 to 2' 7,6667,3333 ;;
  esac
}

a_lost_warning_exits_with_3_after_the_whole_table() {
  file_of suspect_record sound_record > in
  run $1 in > whole 2> err
  expect_code 0
  expect_lines err 'suspect sample 9 at byte 16: its fractions add up to 0.750, not 1'
  expect_line_count whole 3

  run $1 in > out 2> /dev/full
  expect_code 3
  expect_same out whole
}

# Checks of a file that changes during the run. Any $1 is one of these changes.

shrink() { python3 -c 'import os; os.truncate("in", 16 + 100_000 * 10 + 5)'; }
overwrite() { printf 8 | dd of=in bs=1 seek=1000016 conv=notrunc 2> dd.log; }
append() { sound_record >> in; }
update_time() { touch in; }
rename() { mv in elsewhere; }
remove() { rm in; }
replace() { file_of sound_record refused_record > new && mv new in; }

a_file_that_shrinks_is_cut_short() {
  long_file > in
  run_and_meanwhile shrink in
  expect_code 2
  expect_line_count rows 100000
  head -n 1 err > first
  expect_match first 'cut short'
  tail -n +2 err > rest
  expect_lines rest 'laser-sizer: the damage could be anywhere in the file, so any row may be wrong'
}

an_edited_file_gets_its_whole_table_and_an_error() {
  long_file > in
  backdate in
  run_and_meanwhile "$1" in
  expect_code 2
  expect_line_count rows "$long_count"
  expect_lines err 'laser-sizer: the file changed while it was being read, so any row may be wrong'
}

a_file_that_only_loses_its_name_is_read_whole() {
  long_file > in
  backdate in
  run_and_meanwhile "$1" in
  expect_code 0
  expect_empty err
  expect_long_table
}

standard_input_is_not_watched() {
  long_file > in
  backdate in
  run_and_meanwhile update_time - < in
  expect_code 0
  expect_empty err
  expect_long_table
}

# Its time changes as it's written to.
a_named_pipe_is_not_watched() {
  long_file > in
  mkfifo pipe
  backdate pipe
  cat in > pipe &
  run pipe > out 2> err
  wait
  expect_code 0
  expect_empty err
  tail -n +2 out > rows
  expect_long_table
}

# Runs one check with its arguments, in a new folder, and names it if it fails.
check() (
  name=$*
  trap '[ $? = 0 ] || echo "failed: $name" >&2' EXIT
  cd "$(mktemp -d check.XXXXXX)"
  "$@"
)

check rows_and_refusals_go_to_different_streams
check a_refusal_keeps_its_place_in_a_shared_stream
check a_warning_comes_before_its_row_in_a_shared_stream

if [ -c /dev/full ]; then
  for options in '' --summary '--merge 2'; do
    for length in intact cut_short too_long; do
      check a_lost_table_exits_with_3 "$options" "$length"
      check a_lost_refusal_exits_with_3 "$options" "$length"
    done
    check the_table_is_finished_after_a_lost_refusal "$options"
    check a_lost_warning_exits_with_3_after_the_whole_table "$options"
  done
fi

check a_file_that_shrinks_is_cut_short
for change in overwrite append; do
  check an_edited_file_gets_its_whole_table_and_an_error "$change"
done
for change in rename remove replace; do
  check a_file_that_only_loses_its_name_is_read_whole "$change"
done
check standard_input_is_not_watched
check a_named_pipe_is_not_watched
