#!/bin/sh
# Tests the output and exit codes of the built program, $PROGRAM. It runs in an empty folder.
set -eu

# Runs a command, saves what it prints in the files out and err, and checks its exit code.
expect_exit() {
  expected_code=$1
  shift
  code=0
  "$@" > out 2> err || code=$?
  if [ "$code" != "$expected_code" ]; then
    echo "$*: expected exit code $expected_code, but got $code: $(cat err)"
    exit 1
  fi
}

expect_text() {
  grep -qF -- "$2" "$1" || { echo "expected '$2' in $1, but got: $(cat "$1")"; exit 1; }
}

# Records one build, from standard input, and checks the exit code.
record() {
  echo "sort $3ms $3ms 900ms" > in
  expect_exit "$1" "$PROGRAM" record -m ci -b "$2" < in
}

for build in 1 2 3 4 5; do record 0 "b$build" 101.3; done
record 3 b6 120.1
record 3 b7 120.2
record 1 b8 120.3
expect_text out 'a step at build b6'

expect_exit 0 "$PROGRAM" accept sort -m ci -r 'now stable'
expect_exit 0 "$PROGRAM" check
expect_exit 0 "$PROGRAM" history sort -m ci
expect_text out 'now stable'

expect_exit 2 "$PROGRAM" record missing -m ci -b b9
expect_text err 'no such file or folder'

# A retry is said to be ignored, unless the record fails, as it does when its output is lost.
record 0 b8 120.3
[ "$(cat err)" = 'creepwatch: ignored 1 repeated run' ]
expect_exit 2 sh -c '"$0" record in -m ci -b b8 > /dev/full' "$PROGRAM"
[ "$(grep -c ignored err)" = 0 ]

# Twenty processes record ten builds at once. Each build is kept, and only once, so ten say that
# they ignored a run.
for build in 0 1 2 3 4 5 6 7 8 9; do
  "$PROGRAM" record in -m busy -b "b$build" > /dev/null 2>> retries &
  "$PROGRAM" record in -m busy -b "b$build" > /dev/null 2>> retries &
done
wait
[ "$(grep -cx 'creepwatch: ignored 1 repeated run' retries)" = 10 ]
expect_exit 0 "$PROGRAM" history sort -m busy
[ "$(grep -c '^b[0-9]  *3 ' out)" = 10 ]

# Runs README.md's CI job on a change whose runs take these milliseconds. Checks its exit code, and
# that it asks for just those runs.
sed -n '/^lost()/,/^exit/p' "$(dirname "$0")/../README.md" > job
ci_job() (
  creepwatch() { "$PROGRAM" "$@"; }
  git() { printf 'unmeasured\nb8\n'; }
  run_benchmarks() { read -r timings <&3 && echo "sort $timings"; }
  . ./job 3< planned
)

expect_job() {
  job_code=$1
  shift
  for ms in "$@"; do echo "${ms}ms ${ms}ms ${ms}ms"; done > planned
  expect_exit "$job_code" ci_job
  [ "$(grep -c '^machine ci' out)" = $# ]
}

# One timing could take b8's median to 900ms, so a slowdown is "slower?" until b8 has another run.
expect_job 3 200 200 200 200 200
record 0 b8 120.4

cp -R .creepwatch before
expect_job 1 200 200 200
expect_job 1 200 120 200 120 200
expect_job 0 120
expect_job 0 200 120 120
expect_job 0 200 120 200 120 120
diff -r before .creepwatch
