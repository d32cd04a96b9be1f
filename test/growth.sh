#!/bin/sh
# Makes one part of a night huge at a time, and runs the built program, $PROGRAM, on it. Each run
# takes a second or two, but would take minutes if its time grew with the square of that part.
set -eu

status=0

# expect_quick NAME AWK_STATEMENTS [OPTION...]: the statements print a night that gets its plans.
expect_quick() {
  name=$1
  awk "BEGIN { $2 }" > night
  shift 2
  if ! (ulimit -t 20 && exec "$PROGRAM" night "$@" > out); then
    echo "$name: expected every door to get a plan within 20 seconds of CPU time"
    status=1
  fi

  # The same goes for saving the night's disks, carrying on from them, swapping one, and listing them.
  rm -f kept
  for last in night night --new-disk=1 --list; do
    if ! (ulimit -t 20 && exec "$PROGRAM" --keep kept "$last" "$@" < night > out); then
      echo "$name: expected --keep kept $last to show every plan within 20 seconds of CPU time"
      status=1
    fi
  done
}

rivals='print "plan north alder fish\nplan north birch peas"'

expect_quick disks "$rivals"'; print "disks 65535"'

expect_quick 'failed disks' "$rivals"'; print "disks 65535"
  for (disk = 1; disk <= 65535; disk++) print "fail", disk, "at", disk % 9, disk % 2 ? "for 99" : ""'

expect_quick doors 'print "disks 3"
  for (door = 0; door < 200000; door++) print "plan door" door, "alder fish"'

# Running servers all read each other's blocks, so their time has to grow with the square.
expect_quick 'stopped servers' 'print "disks 1"
  for (server = 0; server < 300000; server++) print "plan north server" server, "fish"
  for (server = 1; server < 300000; server++) print "stop server" server, "at 0"'

expect_quick 'fault lines' "$rivals"'; print "disks 3"
  for (at = 0; at < 200000; at++) print "wipe alder at", 200 * at, "\nfail 1 at", at, "for 9"'

expect_quick 'random faults' "$rivals"'; print "disks 3"' --wipes 65535 --outages 65535 --trace

expect_quick 'words in a plan' 'printf "disks 3\nplan north alder"
  for (word = 0; word < 1000000; word++) printf " fish"'

# The accents alternate between above and below, so comparing the name has to sort them.
expect_quick 'accents in a name' 'printf "disks 3\nplan e"
  for (pair = 0; pair < 500000; pair++) printf "\314\201\314\243"
  print " alder fish"'

exit $status
