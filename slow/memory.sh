#!/bin/sh
# Checks that a long plan takes about as much memory as a short one, however many blocks hold it.
# Memory depends on the machine, so this is run by hand, and needs GNU time:
#
#     PROGRAM=tmp/doorplans slow/memory.sh
set -eu

# peak_kb PLAN_BYTES SERVERS [OPTION...]
peak_kb() {
  bytes=$1 servers=$2
  shift 2
  awk -v bytes="$bytes" -v servers="$servers" 'BEGIN {
    while (length(plan) < bytes) plan = plan "x"
    print "disks 5"
    for (server = 0; server < servers; server++) print "plan north server" server, plan server
  }' | /usr/bin/time -f %M "$PROGRAM" "$@" 2>&1 > /dev/null
}

# expect_no_growth SERVERS [OPTION...]
expect_no_growth() {
  short=$(peak_kb 10 "$@")
  long=$(peak_kb 2000 "$@")
  if [ "$long" -gt $((2 * short)) ]; then
    echo "with $*: short plans took $short KB, and long ones took $long KB"
    exit 1
  fi
}

expect_no_growth 5 --wipes 65535
expect_no_growth 200
