#!/bin/sh
# Tests the output and exit codes of the built program, $PROGRAM. It runs in an empty folder.
set -eu

# Runs a command, saves what it prints in the files out and err, and checks its exit code.
expect_exit() {
  expected_code=$1
  shift
  code=0
  "$@" > out 2> err || code=$?
  if [ "$code" != "$expected_code" ]; then
    echo "$*: expected exit code $expected_code, but got $code: $(cat err)"
    exit 1
  fi
}

expect_text() {
  grep -qF -- "$2" "$1" || { echo "expected '$2' in $1, but got: $(cat "$1")"; exit 1; }
}

cat > night <<'END'
disks 3
plan north alder fish
plan north birch peas
stop alder at 0
fail 2 at 0
END
expect_exit 0 "$PROGRAM" night
expect_text out 'Door north: peas'

if [ -w /dev/full ]; then
  expect_exit 3 sh -c '"$PROGRAM" night > /dev/full'
  expect_text err 'the output is incomplete'

  # A script has to know that the swap was saved, or it would blank the disk again.
  expect_exit 0 "$PROGRAM" night --keep kept
  cp kept before
  expect_exit 4 sh -c '"$PROGRAM" night --keep kept --new-disk 1 > /dev/full'
  expect_text err 'the disks were saved, but the output is incomplete: '
  expect_text err 'the disk is full'
  expect_exit 1 cmp kept before

  expect_exit 3 sh -c '"$PROGRAM" --keep kept --list > /dev/full'
  expect_text err 'doorplans: the output is incomplete'
  expect_exit 3 sh -c '"$PROGRAM" night --keep nowhere/kept > /dev/full'
  expect_text err "the disks couldn't be saved"
fi

echo 'fail 3 at 0' >> night
expect_exit 1 "$PROGRAM" < night
expect_text out 'Door north has no plan'

expect_exit 2 "$PROGRAM" missing
expect_text err 'no such file or folder'

expect_exit 0 "$PROGRAM" --help
expect_text out usage
expect_text out '--new-disk N'
