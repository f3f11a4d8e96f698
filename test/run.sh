#!/bin/sh
# Tests the output and exit codes of the built program, $PROGRAM. It runs in an empty folder.
set -eu

# Runs a command, saves what it prints in the files out and err, and checks its exit code.
expect_exit() {
  expected_code=$1
  shift
  code=0
  "$@" > out 2> err || code=$?
  if [ "$code" != "$expected_code" ]; then
    echo "$*: expected exit code $expected_code, but got $code: $(cat err)"
    exit 1
  fi
}

expect_text() {
  grep -qF -- "$2" "$1" || { echo "expected '$2' in $1, but got: $(cat "$1")"; exit 1; }
}

for page in 1 2 3 4; do printf 'P5 2 1 255\n%s.' "$page" > "p$page"; done
impose() { "$PROGRAM" --sheet 4x1px --folds left --margin 0px --trim 0px "$@"; }

expect_exit 0 impose p1 p2 p3 p4
expect_text out '| page 2 ^ | page 3 ^ |'

expect_exit 0 impose --out sheets p1 p2 p3 p4
printf 'P5\n4 1\n255\n2.3.' | cmp - sheets/sheet-1-front.pgm
printf 'P5\n4 1\n255\n4.1.' | cmp - sheets/sheet-1-back.pgm

# Bare paper is left as holes, before the pages and after them. The file is ten whole chunks, so it
# ends with one.
printf 'P4 8 1\n\377' > ink
expect_exit 0 impose --sheet 24x218449px --out holes ink ink ink ink
paper() { head -c $((3 * 109224)) /dev/zero; }
{ printf 'P4\n24 218449\n'; paper; printf '\017\377\360'; paper; } | cmp - holes/sheet-1-front.pbm

expect_exit 3 impose --out sheets p1 p2 p3 p4
expect_text err 'sheets: '

# These sheets fit in one block and their guide doesn't, so the run has to know them again.
(ulimit -f 1; expect_exit 3 impose --out cramped p1 p2 p3 p4)
expect_text err 'guide.txt.part: '
rmdir cramped

# A run that can't print its summary has failed, so it has to be possible to repeat it.
unheard() { impose "$@" >&-; }
expect_exit 3 unheard --out again p1 p2 p3 p4
expect_exit 0 impose --out again p1 p2 p3 p4

expect_exit 1 impose p1 p2 p3
expect_text err '1 page short'

expect_exit 2 impose p1 p2 p3 missing
expect_text err 'no such file or folder'

expect_exit 0 "$PROGRAM" --help
expect_text out usage
