#!/bin/sh
# Runs the demo as README.md does, with the built program, $PROGRAM. It runs in an empty folder.
set -eu

expect_exit() {
  expected_code=$1
  shift
  code=0
  "$PROGRAM" "$@" > out 2> err || code=$?
  if [ "$code" != "$expected_code" ]; then
    echo "$*: expected exit code $expected_code, but got $code: $(cat out err)"
    exit 1
  fi
}

cp -R "$(dirname "$0")/../demo" demo

expect_exit 1 check demo/memo.png --areas demo/areas.txt
diff demo/check.txt out

expect_exit 0 fix demo/memo.png --areas demo/areas.txt --out fixed
grep -q 'src="pages/memo.png"' fixed/review.html
grep -q Jaquet demo/memo.png
if grep -q Jaquet fixed/pages/memo.png fixed/review.html; then
  echo "the file's comment was passed on"
  exit 1
fi

# A fixed page passes, and fixing it again changes nothing, even in a folder that's there but empty.
expect_exit 0 check fixed/pages/memo.png --areas demo/areas.txt
mkdir again
expect_exit 0 fix fixed/pages/memo.png --out again
cmp fixed/pages/memo.png again/pages/memo.png

expect_exit 2 fix demo/memo.png --out demo
grep -q 'already exists' err

expect_exit 2 check missing.png
grep -q 'no such file or folder' err

expect_exit 0 --help
grep -q usage out
