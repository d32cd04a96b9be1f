#!/bin/sh
# Tests --keep on real files and processes, with the built program, $PROGRAM.
set -eu

fail() {
  echo "$*"
  exit 1
}

# night RUN: a draft for a door that all runs share, and for one of this run's own.
night() {
  printf 'disks 3\nplan shared alder a%s\nplan shared birch b%s\n' "$1" "$1"
  printf 'plan own%s alder fish\nplan own%s birch peas\n' "$1" "$1"
}

# expect_failure CODE FILE [OPTION...]: the run names the file, and prints no output.
expect_failure() {
  expected=$1 code=0
  shift
  night 0 | "$PROGRAM" --keep "$@" > out 2> err || code=$?
  if [ "$code" != "$expected" ] || [ -s out ] || ! grep -qF -- "$1" err; then
    fail "--keep $*: expected exit code $expected, but got $code: $(cat out err)"
  fi
}

mkdir folder
mkfifo pipe
for file in folder pipe /dev/null /dev/zero; do
  expect_failure 2 "$file"
  expect_failure 2 "$file" --list
  expect_failure 2 "$file" --new-disk 1
done
expect_failure 3 nowhere/disks

# A file with two hard links is refused by any name, until one of them is removed.
night 0 | "$PROGRAM" --keep first > out
ln first second
ln -s first symbolic
for file in first second symbolic; do
  expect_failure 2 "$file"
  grep -qF "$file has another hard link" err || fail "--keep $file: $(cat err)"
  "$PROGRAM" --keep "$file" --list > out
done
rm second
night 0 | "$PROGRAM" --keep symbolic > out

# Forty runs start together on a file that doesn't exist, and half of them name it by a link.
mkdir store
ln -s store/disks link
pids=
for run in $(seq 40); do
  if [ $((run % 2)) = 0 ]; then file=store/disks; else file=link; fi
  night "$run" | "$PROGRAM" --keep "$file" --seed "$run" > "out$run" &
  pids="$pids $!"
done
for pid in $pids; do wait "$pid" || fail 'a run failed while others had the file'; done

"$PROGRAM" --keep store/disks --list > list
[ "$(wc -l < list)" -eq 41 ] || fail "expected 41 doors, but got: $(cat list)"
cat out?* | grep '^Door ' | sort -u > printed
sort list | cmp -s - printed || fail "the runs printed plans that aren't kept: $(cat printed)"
[ "$(cat out?* | grep -c 'of an earlier run')" -eq 39 ] || fail 'expected one run to come first'
