#!/bin/sh
# Runs README.md's CI job in real git clones, with the built program, $PROGRAM.
set -eu

top=$PWD
sed -n '/^lost()/,/^exit/p' "$(dirname "$0")/../README.md" > job

export GIT_CONFIG_GLOBAL=/dev/null GIT_CONFIG_NOSYSTEM=1
export GIT_AUTHOR_NAME=test GIT_AUTHOR_EMAIL=test@example.com
export GIT_COMMITTER_NAME=test GIT_COMMITTER_EMAIL=test@example.com

# The job's two commands. A commit's benchmark prints the file `timings`.
mkdir commands
printf '#!/bin/sh\nexec "$PROGRAM" --data "%s/history" "$@"\n' "$top" > commands/creepwatch
printf '#!/bin/sh\ntouch measured\ncat timings\n' > commands/run_benchmarks
chmod +x commands/*
PATH=$top/commands:$PATH

# Makes a commit on the present branch that takes these milliseconds.
commit() {
  echo "sort $1ms $1ms $1ms" > timings
  git add timings
  git commit -q --allow-empty -m "$1ms on $(git branch --show-current)"
}

record() { creepwatch record timings -m ci -b "$(git rev-parse HEAD)" > /dev/null || [ $? != 2 ]; }

land() { for ms in "$@"; do commit "$ms" && record; done; }

# Clones a branch with these options and runs the job there. Prints its exit code, and whether it
# measured anything.
job_in_clone() (
  branch=$1
  shift
  rm -rf "$top/clone"
  git clone -q --branch "$branch" "$@" "file://$top/origin" "$top/clone"
  cd "$top/clone"
  code=0
  sh "$top/job" > "$top/out" 2>&1 || code=$?
  if [ -e measured ]; then echo "$code measured"; else echo "$code"; fi
)

expect_job() {
  expected=$1
  shift
  got=$(job_in_clone "$@")
  if [ "$got" != "$expected" ]; then
    echo "$*: expected $expected, but got $got: $(cat "$top/out")"
    exit 1
  fi
}

git init -q -b main origin
cd origin
land 100 100 100 100 100 100 150
git checkout -q -b innocent
commit 150
git checkout -q main
land 100 100

expect_job '0 measured' innocent
grep -q 'was already slower' "$top/out"
expect_job 2 innocent --depth 1

# In any clone, the job gives a full clone's answer, or else exits with 2 before measuring.
expect_no_wrong_base() {
  answer=$1
  expect_job "$answer" "$2"
  expect_job 2 "$2" --single-branch
  for depth in 1 2 3 4 5 6 7 8 9; do
    expect_job 2 "$2" --depth "$depth"
    got=$(job_in_clone "$2" --depth "$depth" --no-single-branch)
    [ "$got" = 2 ] || expect_job "$answer" "$2" --depth "$depth" --no-single-branch
  done
}

expect_no_wrong_base '0 measured' innocent

# A clone that's shallow but reaches the base is enough.
expect_job '0 measured' innocent --depth 4 --no-single-branch

# This change is slow, and main has since become as slow.
git checkout -q -b guilty
commit 150
git checkout -q main
land 150 150
expect_no_wrong_base '1 measured' guilty

# Main merges an old branch. A shallow clone can reach where that began, but not this change's base.
land 100
git branch old
land 150
git checkout -q -b behind
commit 150
git checkout -q main
land 100 100 100 100 100 100
git checkout -q old
commit 100
git checkout -q main
git merge -q --no-edit old
record
expect_no_wrong_base '0 measured' behind

# README.md's command mends a shallow clone.
expect_job 2 behind --depth 1
cd "$top/clone"
git fetch -q --unshallow origin '+refs/heads/*:refs/remotes/origin/*'
sh "$top/job" > "$top/out"
