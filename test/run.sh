#!/bin/sh
# Tests the output and exit codes of the built program, $PROGRAM. It runs in an empty folder.
set -eu

# Runs the program, and checks its exit code and that it printed some text.
check() {
  expected_code=$1 expected_text=$2
  shift 2
  code=0
  "$PROGRAM" "$@" > out 2>&1 || code=$?
  if [ "$code" != "$expected_code" ] || ! grep -qF -- "$expected_text" out; then
    echo "$*: expected exit code $expected_code and '$expected_text', but got $code:"
    head -n 40 out
    exit 1
  fi
}

check 0 usage --help
check 2 'no such file or folder' missing
