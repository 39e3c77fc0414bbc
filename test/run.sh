#!/bin/sh
# Tests the output and exit codes of the built program, $PROGRAM. It runs in an empty folder.
set -eu

# Runs a command, saves what it prints in the files out and err, and checks its exit code.
expect_exit() {
  expected_code=$1
  shift
  code=0
  "$@" > out 2> err || code=$?
  if [ "$code" != "$expected_code" ]; then
    echo "$*: expected exit code $expected_code, but got $code: $(cat err)"
    exit 1
  fi
}

expect_text() {
  grep -qF -- "$2" "$1" || { echo "expected '$2' in $1, but got: $(cat "$1")"; exit 1; }
}

expect_exit 2 "$PROGRAM" a.png '#000' b.png '#fff' -o layers
expect_text err 'no such file or folder'

# A picture that's the same over black and over white is one opaque layer.
banner=$(dirname "$0")/../samples/on-night.png
expect_exit 0 "$PROGRAM" "$banner" '#000' "$banner" '#fff' -o layers
expect_text out 'layer-1-normal.png: 480x160 at 0,0'

expect_exit 3 "$PROGRAM" "$banner" '#000' "$banner" '#fff' -o layers
expect_text err 'already exists'

# A pin that has no layer leaves nothing behind, not even a partial folder.
mkdir empty
expect_exit 2 "$PROGRAM" "$banner" '#000' "$banner" '#fff' -o empty/layers --pin 2
expect_text err '--pin 2 names no layer: there is 1 layer'
[ ! -s out ] && [ -z "$(ls -A empty)" ] || { echo "a refused pin left some output"; exit 1; }

# It's refused ahead of a folder that can't be saved.
expect_exit 2 "$PROGRAM" "$banner" '#000' "$banner" '#fff' -o layers --pin 2

expect_exit 0 "$PROGRAM" --help
expect_text out usage
