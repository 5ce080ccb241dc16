#!/bin/sh
# Runs README.md's examples in order with the built program, $PROGRAM, and checks what they print.
set -eu

# An example is an sh block and the text block after it. The CI job has no text block.
awk '
  /^```sh$/ { count++; file = "example" count; next }
  /^```text$/ { file = "expected" count; next }
  /^```$/ { file = ""; next }
  file { print > file }
' "$(dirname "$0")/../README.md"

mkdir commands empty
ln -s "$PROGRAM" commands/creepwatch
PATH=$PWD/commands:$PATH
cd empty

codes=
for expected in ../expected*; do
  code=0
  sh "../example${expected#../expected}" > ../printed 2>&1 || code=$?
  diff "$expected" ../printed
  codes="$codes $code"
done

# The first example and the last end with an alarm.
[ "$codes" = ' 1 0 0 1' ]
