#!/bin/sh
# Plays the built program, $PROGRAM, through a pipe.
set -eu

expect_text() {
  tr '\n' ' ' < out | grep -qF -- "$1" || { echo "expected '$1' in: $(tail -40 out)"; exit 1; }
}

echo quit | "$PROGRAM" > out
expect_text 'Hare had a field'
