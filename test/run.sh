#!/bin/sh
# Tests how the built program, $PROGRAM, refuses to start. It runs in an empty folder.
set -eu

# Runs the program, and checks its exit code and that it printed the given words.
expect() {
  expected_code=$1
  words=$2
  shift 2
  code=0
  "$PROGRAM" "$@" > printed 2>&1 || code=$?
  if [ "$code" != "$expected_code" ] || ! grep -qF -- "$words" printed; then
    echo "$*: expected $expected_code and '$words', but got $code: $(cat printed)"
    exit 1
  fi
}

unset ARCHIVE_URL LOG_URL
expect 0 usage --help
expect 0 '--prefer ID' --help
expect 2 'no such file or folder' image
echo '{}' > rules.json
expect 2 "ARCHIVE_URL isn't set" image
