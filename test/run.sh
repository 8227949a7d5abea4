#!/bin/sh
# Tests the output and exit codes of the built program, $PROGRAM. It runs in an empty folder.
set -eu

# Runs a command, saves what it prints in the files out and err, and checks its exit code.
expect_exit() {
  expected_code=$1
  shift
  code=0
  "$@" > out 2> err || code=$?
  if [ "$code" != "$expected_code" ]; then
    echo "$*: expected exit code $expected_code, but got $code: $(cat err)"
    exit 1
  fi
}

expect_text() {
  grep -qF -- "$2" "$1" || { echo "expected '$2' in $1, but got: $(cat "$1")"; exit 1; }
}

examples=$(dirname "$0")/../examples

expect_exit 0 "$PROGRAM" "$examples/harbor.txt" --text
expect_text out 'Counts: 162 (178, 194, 210, 226, 242, 258, 274, 290, 306, 322, 338)'
expect_text out 'No count fits: nearest 66 (13.20) and 72 (14.40).'

expect_exit 0 "$PROGRAM" "$examples/harbor.txt" --out chart.svg
python3 -c 'import xml.dom.minidom as dom; dom.parse("chart.svg")'

# README.md shows this picture, so it has to be drawn again when the chart changes.
cmp chart.svg "$examples/harbor.svg"

# The pattern survives being named as the output, even by a link.
cp "$examples/harbor.txt" pattern.txt
ln -s pattern.txt link.txt
expect_exit 2 "$PROGRAM" pattern.txt --out link.txt
expect_exit 2 "$PROGRAM" link.txt --out pattern.txt
ln pattern.txt hard-link.txt
expect_exit 2 "$PROGRAM" pattern.txt --out hard-link.txt
cmp pattern.txt "$examples/harbor.txt"

# So does one that's piped in.
cat pattern.txt | expect_exit 2 "$PROGRAM" /dev/stdin --out pattern.txt
expect_text err "--out names a file that isn't a chart or a table"
cmp pattern.txt "$examples/harbor.txt"

# And so does one that isn't being charted.
for name in pattern.txt link.txt hard-link.txt; do
  expect_exit 2 "$PROGRAM" "$examples/harbor.txt" --out "$name"
  cmp "$name" "$examples/harbor.txt"
done

# Devices, pipes and a link to a new file are written without being read.
expect_exit 0 "$PROGRAM" pattern.txt --out /dev/null
mkfifo pipe
timeout 60 cat pipe > piped.svg &
expect_exit 0 "$PROGRAM" pattern.txt --out pipe
wait
cmp piped.svg chart.svg
ln -s new.svg dangling.svg
expect_exit 0 "$PROGRAM" pattern.txt --out dangling.svg
cmp new.svg chart.svg

# A standard stream is written as the shell opened it, whatever its file already holds.
echo earlier > log
"$PROGRAM" pattern.txt --out /dev/stdout >> log
"$PROGRAM" pattern.txt --out /dev/stderr 2>> log
echo earlier | cat - chart.svg chart.svg | cmp - log
echo earlier > log
"$PROGRAM" pattern.txt --out /dev/stdout 1<> log
cmp chart.svg log

expect_exit 2 "$PROGRAM" missing
expect_text err 'no such file or folder'

expect_exit 2 "$PROGRAM" pattern.txt --no-such-option

expect_exit 0 "$PROGRAM" --help
expect_text out usage
