#!/bin/sh
# Tests the output and exit codes of the built program, $PROGRAM. It runs in an empty folder.
set -eu

# Runs a command, saves what it prints in the files out and err, and checks its exit code.
expect_exit() {
  expected_code=$1
  shift
  code=0
  "$@" > out 2> err || code=$?
  if [ "$code" != "$expected_code" ]; then
    echo "$*: expected exit code $expected_code, but got $code: $(cat err)"
    exit 1
  fi
}

expect_text() {
  grep -qF -- "$2" "$1" || { echo "expected '$2' in $1, but got: $(cat "$1")"; exit 1; }
}

printf 'side 2\nlines 2\nreadings 3\nlayout\nA\nsquare A\n5 5 5\n7 7 .\n' > field.txt
expect_exit 0 "$PROGRAM" clean field.txt --out results
expect_text out '5 readings'
expect_text results/readings.csv 'A,2,1,'

# A practice site's survey file gives the same results when it's cleaned like any other.
expect_exit 0 "$PROGRAM" practice --seed 7 --out site
expect_text site/truth.svg 'Practice site 7'
expect_exit 0 "$PROGRAM" clean site/practice.txt --out again
for file in again/*; do cmp "$file" "site/${file#again/}"; done

# The survey file is safe under any result's name, even if it's reached through a link.
for name in plan.svg removed.svg raw.svg readings.csv; do
  mkdir "kept-$name"
  cp field.txt "kept-$name/$name"
  ln -s "kept-$name" "folder-$name"
  ln -s "kept-$name/$name" "file-$name"
  expect_exit 2 "$PROGRAM" clean "kept-$name/$name" --out "folder-$name"
  expect_text err "$name would overwrite the survey file"
  expect_exit 2 "$PROGRAM" clean "file-$name" --out "kept-$name"
  expect_text err "$name would overwrite the survey file"
  cmp field.txt "kept-$name/$name"
  test "$(ls "kept-$name")" = "$name"
done

mkdir linked
cp field.txt linked/field.txt
ln -s field.txt linked/raw.svg
expect_exit 2 "$PROGRAM" clean linked/field.txt --out linked
cmp field.txt linked/field.txt

# So is the corrections file.
echo 'mismatch A 1' > hand.txt
for name in plan.svg removed.svg raw.svg readings.csv; do
  mkdir "hand-$name"
  cp hand.txt "hand-$name/$name"
  ln -s "hand-$name/$name" "link-$name"
  expect_exit 2 "$PROGRAM" clean field.txt --out "hand-$name" --corrections "link-$name"
  expect_text err "$name would overwrite the corrections file"
  cmp hand.txt "hand-$name/$name"
  test "$(ls "hand-$name")" = "$name"
done

expect_exit 2 "$PROGRAM" clean field.txt --out unsaved --corrections linked
test ! -e unsaved

expect_exit 2 "$PROGRAM" clean missing --out results
expect_text err 'no such file or folder'

expect_exit 0 "$PROGRAM" --help
expect_text out usage
