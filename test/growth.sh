#!/bin/sh
# Makes one part of a night huge at a time, and runs the built program, $PROGRAM, on it. Each run
# takes a second or two, but would take minutes if its time grew with the square of that part.
set -eu

status=0

# expect_quick NAME AWK_STATEMENTS [OPTION...]: the statements print a night that gets its plans.
expect_quick() {
  name=$1
  awk "BEGIN { $2 }" > night
  shift 2
  if ! (ulimit -t 20 && exec "$PROGRAM" night "$@" > out); then
    echo "$name: expected every door to get a plan within 20 seconds of CPU time"
    status=1
  fi
}

expect_quick disks 'print "disks 65535\nplan north alder fish\nplan north birch peas"'

exit $status
