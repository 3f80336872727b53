#!/bin/sh
# Tests the output and exit codes of the built program, $PROGRAM. It runs in an empty folder.
set -eu

# Three bins from -1 phi. Sample 7 has a third in each, and sample 8 ends with a NaN.
printf 'LSZ1\002\000\000\000\360\330\377\377\020\047\003\000' > in
printf '\007\000\000\000\125\065\125\065\125\065' >> in
printf '\010\000\000\000\000\064\000\064\000\176' >> in

code=0
"$PROGRAM" in > out 2> err || code=$?
[ "$code" = 1 ]
printf 'sample,phi -1 to 0,phi 0 to 1,phi 1 to 2\n7,3334,3333,3333\n' | diff - out
echo 'refused sample 8 at byte 26: the fraction for phi 1 to 2 is NaN' | diff - err

# A table that couldn't be written doesn't pass for a whole one, even if the file is damaged too.
head -c 30 in > short
cat in in > long
if [ -c /dev/full ]; then
  for file in in short long; do
    code=0
    "$PROGRAM" "$file" > /dev/full 2> err || code=$?
    [ "$code" = 3 ]
    grep -q 'the table is incomplete' err

    code=0
    "$PROGRAM" --summary "$file" > /dev/full 2> err || code=$?
    [ "$code" = 3 ]
    grep -q 'the table is incomplete' err

    code=0
    "$PROGRAM" --merge 2 "$file" > /dev/full 2> err || code=$?
    [ "$code" = 3 ]
    grep -q 'the table is incomplete' err
  done
fi

# Nor does a list of refusals that couldn't be written. The table is still finished, so here a row
# follows the refusal.
{ head -c 16 in; tail -c 10 in; head -c 26 in | tail -c 10; } > refusal_first
head -c 30 refusal_first > short
cat refusal_first in > long
if [ -c /dev/full ]; then
  for file in short long refusal_first; do
    code=0
    "$PROGRAM" --summary "$file" > summary 2> /dev/full || code=$?
    [ "$code" = 3 ]

    code=0
    "$PROGRAM" --merge 2 "$file" > merged 2> /dev/full || code=$?
    [ "$code" = 3 ]

    code=0
    "$PROGRAM" "$file" > out 2> /dev/full || code=$?
    [ "$code" = 3 ]
  done
  printf 'sample,phi -1 to 0,phi 0 to 1,phi 1 to 2\n7,3334,3333,3333\n' | diff - out
  grep -q '^7,1.000,' summary
  printf 'sample,phi -1 to 1,phi 1 to 2\n7,6667,3333\n' | diff - merged
fi

# Nor does a warning that couldn't be written. Sample 9 has a quarter in each bin.
{ head -c 16 in; printf '\011\000\000\000\000\064\000\064\000\064'; head -c 26 in | tail -c 10; } \
  > suspect_first
if [ -c /dev/full ]; then
  for options in '' --summary '--merge 2'; do
    "$PROGRAM" $options suspect_first > whole 2> err
    echo 'suspect sample 9 at byte 16: its fractions add up to 0.750, not 1' | diff - err
    [ "$(wc -l < whole)" -eq 3 ]

    code=0
    "$PROGRAM" $options suspect_first > out 2> /dev/full || code=$?
    [ "$code" = 3 ]
    diff whole out
  done
fi

# When both go to one place, the rows and the reports stay in the file's order, and a warning comes
# before its row.
"$PROGRAM" suspect_first > both 2>&1
cut -c 1-7 both > starts
printf 'sample,\nsuspect\n9,3334,\n7,3334,\n' | diff - starts

code=0
"$PROGRAM" in > both 2>&1 || code=$?
[ "$code" = 1 ]
cut -c 1-7 both > starts
printf 'sample,\n7,3334,\nrefused\n' | diff - starts

# A file that's cut short during the run is reported as cut short. Its table is far longer than a
# pipe holds, so the program is still near the start when the first line arrives.
head -c 26 in | tail -c 10 > records
for _ in $(seq 17); do cat records records > twice && mv twice records; done
{ printf 'LSZ1\000\000\002\000'; head -c 16 in | tail -c 8; cat records; } > shrinking
{ "$PROGRAM" shrinking 2> err || echo $? > code; } | {
  read -r _
  python3 -c 'import os; os.truncate("shrinking", 16 + 100_000 * 10 + 5)'
  cat > out
}
[ "$(cat code)" = 2 ]
[ "$(wc -l < out)" -eq 100000 ]
head -n 1 err | grep -q 'cut short'
tail -n +2 err > rest
echo 'laser-sizer: the damage could be anywhere in the file, so any row may be wrong' | diff - rest

# Decodes a long file, and runs the given command when the first line arrives. The file's time is
# set back first, so that a change is seen however coarse the disk's clock is.
{ printf 'LSZ1\000\000\002\000'; head -c 16 in | tail -c 8; cat records; } > original
decode_during() {
  cp original changing
  touch -t 202001010000 changing
  echo 0 > code
  { "$PROGRAM" changing 2> err || echo $? > code; } | {
    read -r _
    sh -c "$1"
    cat > out
  }
  [ "$(wc -l < out)" -eq 131072 ]
}

# A file that's overwritten or added to during the run gets its whole table, and is reported.
changed='laser-sizer: the file changed while it was being read, so any row may be wrong'
overwrite='printf 8 | dd of=changing bs=1 seek=1000016 conv=notrunc 2> dd.log'
for change in "$overwrite" 'tail -c 10 original >> changing'; do
  decode_during "$change"
  [ "$(cat code)" = 2 ]
  echo "$changed" | diff - err
done

# One that's only renamed, removed or replaced is read whole, with no message.
"$PROGRAM" original | tail -n +2 > whole
for change in 'mv changing elsewhere' 'rm changing' 'cp in new && mv new changing'; do
  decode_during "$change"
  [ "$(cat code)" = 0 ]
  [ ! -s err ]
  cmp whole out
done

# Standard input isn't checked, and nor is a named pipe, whose time changes as it's written to.
cp original changing
touch -t 202001010000 changing
{ "$PROGRAM" - < changing 2> err || echo $? > code; } | { read -r _; touch changing; cat > out; }
[ "$(cat code)" = 0 ]
[ ! -s err ]
cmp whole out

mkfifo pipe
touch -t 202001010000 pipe
cat original > pipe &
"$PROGRAM" pipe > out 2> err
wait
[ ! -s err ]
tail -n +2 out | cmp whole -
