#!/bin/sh
# Tests the output and exit codes of the built program, $PROGRAM. It runs in an empty folder.
set -eu

# Runs a command, saves what it prints in the files out and err, and checks its exit code.
expect_exit() {
  expected_code=$1
  shift
  code=0
  "$@" > out 2> err || code=$?
  if [ "$code" != "$expected_code" ]; then
    echo "$*: expected exit code $expected_code, but got $code: $(cat err)"
    exit 1
  fi
}

expect_text() {
  grep -qF -- "$2" "$1" || { echo "expected '$2' in $1, but got: $(cat "$1")"; exit 1; }
}

garden=$(dirname "$0")/../examples/garden.txt

# The examples in README.md.
printf 'flower\n..#..\n.###.\n#####\n.###.\n..#..\n\neye\n#\n' > shapes.txt
expect_exit 0 "$PROGRAM" 5x5 shapes.txt -o guide.svg
expect_text out 'sketch 2 (eye) is shape B, at row 3, column 3'

printf 'left at row 1, column 1\n#\n\nright at row 2, column 6\n#\n' > conflict.txt
expect_exit 1 "$PROGRAM" 9x9 conflict.txt -o guide.svg
expect_text err 'conflict on row 2: sketch 1 (left) '

expect_exit 0 "$PROGRAM" 33x23 "$garden" -o guide.svg
expect_text out 'sketch 1 (persimmon) is shape A, at row 8, column 13'
expect_text guide.svg '</svg>'

expect_exit 0 "$PROGRAM" 45x35 --seed 5 -o guide.svg
expect_exit 0 "$PROGRAM" 23x23 --rows 0110 --columns 0110
expect_text out 'A × 36'

expect_exit 0 "$PROGRAM" 7x7 --seed 5 --flip-rows 2 --flip-columns 8,3 -o guide.svg
expect_text out 'flipped rows: 2, 7'
expect_text out 'flipped columns: 1, 3, 6, 8'

expect_exit 1 "$PROGRAM" 9x9 "$garden"
expect_text err 'conflict on '

# Many copies of one shape, on a patch that only just holds them.
for _ in 1 2 3 4 5 6 7 8 9 10; do printf '.#.\n###\n.#.\n\n'; done > crosses
expect_exit 0 "$PROGRAM" 13x13 crosses -o guide.svg
expect_text out 'sketch 10 is shape '

# A patch of a million squares. If every line starts with a stitch, it has 501 * 501 closed ones.
expect_exit 0 "$PROGRAM" 1001x1001 --rows 1 --columns 1 -o guide.svg
expect_text out '251,001 closed shapes of 1 kind'
expect_exit 0 "$PROGRAM" 1001x1001 "$garden" --seed 1 -o guide.svg
expect_text out 'sketch 3 (cross) is shape '

# The largest patches.
for size in 100000x100 100x100000 4000x2500; do
  expect_exit 0 "$PROGRAM" "$size" "$garden" -o /dev/null
  expect_text out 'sketch 3 (cross) is shape '
done

# A name of a million letters with no spaces, in a file with bare CR line ends.
{ head -c 1000000 /dev/zero | tr '\0' W; printf '\r#\r'; } > named
expect_exit 0 "$PROGRAM" 1x1 named -o guide.svg
[ "$(grep -c '>W\{1,56\}<' guide.svg)" -gt 17000 ] || { echo "the note wasn't broken"; exit 1; }
expect_text guide.svg 'column 1<'

# The most that --nearest has to search: drawings of 13x13 that mirror neither way. Each may take
# about a second, and the option may come first.
for _ in 1 2 3 4 5; do
  printf 'at row 2, column 2\n.############\n'
  for _ in 1 2 3 4 5 6 7 8 9 10 11 12; do printf '#############\n'; done
  echo
done > blocks
expect_exit 0 timeout 5 "$PROGRAM" --nearest 15x15 blocks -o guide.svg
expect_text out 'changed sketch 5: '

# About the longest list that one argument can hold, given before the size and the sketches.
printf 'at row 20001, column 1\n#\n' > dot
expect_exit 0 "$PROGRAM" --flip-rows "$(seq -s , 20000)" --flip-columns 5 4x40001 dot -o guide.svg
expect_text out ', 19999, 20000, 20003, 20004, '
expect_text guide.svg ' 40002<'
expect_text guide.svg '>flipped columns: 5<'
expect_exit 2 "$PROGRAM" 9x9 --flip-rows ''
expect_text err '--flip-rows must be'

# Sketches are kept by whatever name -o reaches them, and a link to a guide is followed.
cp "$garden" kept
ln -s kept link
ln -s link far_link
ln kept hard_link
for name in kept link far_link hard_link "/dev/..$PWD/kept"; do
  expect_exit 2 "$PROGRAM" 9x9 -o "$name"
  expect_text err "$name"
  cmp "$garden" "$name"
done

ln -s guide.svg guide_link
expect_exit 0 "$PROGRAM" 2x3 -o guide_link
expect_text guide.svg '2 × 3 squares'

# So are sketches that are saved during a run. This one waits for its own to come down a pipe.
mkfifo pipe
timeout 60 sh -c '{ cp "$1" late; echo "#"; } > pipe' sh "$garden" &
expect_exit 2 "$PROGRAM" 9x9 pipe -o late
wait
cmp "$garden" late

# Devices and pipes are written to, and so is a standard stream that's being added to a file.
expect_exit 0 "$PROGRAM" 2x3 -o /dev/null
timeout 60 cat pipe > piped &
expect_exit 0 timeout 60 "$PROGRAM" 2x3 -o pipe
wait
cmp guide.svg piped
for stream in /dev/stdout /dev/stderr /dev/fd/1 /dev/fd/2 /proc/self/fd/1 /proc/self/fd/2; do
  echo earlier > log
  "$PROGRAM" 2x3 -o "$stream" >> log 2>&1
  expect_text log earlier
  expect_text log '</svg>'
done

expect_exit 2 "$PROGRAM" 9x9 missing
expect_text err 'no such file or folder'

expect_exit 0 "$PROGRAM" --help
expect_text out usage
