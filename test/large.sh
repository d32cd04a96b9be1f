#!/bin/sh
# Runs large nights through the built program, $PROGRAM, and checks what it prints.
set -eu

# night SERVERS DISKS DOORS
night() {
  awk -v servers="$1" -v disks="$2" -v doors="$3" 'BEGIN {
    print "disks", disks
    for (door = 0; door < doors; door++)
      for (server = 0; server < servers; server++)
        print "plan", "door" door, "server" server, "draft-" door "-" server
  }'
}

# expect_plans DOORS: each door in the trace has one plan, however often it's chosen, and it's a
# draft for that door.
expect_plans() {
  awk '$5 == "chooses" { print $1, $6 }' out | sort -u > chosen
  count=$(grep -c '^door\([0-9]*\) "draft-\1-[0-9]*"$' chosen)
  doors=$(cut -d ' ' -f 1 chosen | sort -u | wc -l)
  if [ "$count" -ne "$1" ] || [ "$doors" -ne "$1" ] || [ "$(wc -l < chosen)" -ne "$1" ]; then
    echo "expected one plan for each of $1 doors, but got $count plans for $doors"
    exit 1
  fi
}

night 5 5 300 | "$PROGRAM" --trace --wipes 20 --outages 20 > out
expect_plans 300

night 100 5 1 | "$PROGRAM" --trace > out
expect_plans 1

night 3 1000 1 | "$PROGRAM" --trace > out
expect_plans 1

night 2 3 1 | "$PROGRAM" --trace --wipes 65535 --outages 65535 --max-delay 65535 > out
expect_plans 1

# One server of 100 is left, with 501 of 1,001 disks. Each of those has a row for every server.
{
  night 100 1001 1
  awk 'BEGIN {
    for (server = 0; server < 100; server++) if (server != 42) print "stop server" server, "at 0"
    for (disk = 2; disk <= 1001; disk += 2) print "fail", disk, "at 0"
  }'
} | "$PROGRAM" > out
if [ "$(head -n 1 out)" != 'Door door0: draft-0-42' ] || [ "$(wc -l < out)" -ne 50104 ]; then
  echo "expected the lone server's plan with 50,100 blocks, but got: $(head -n 2 out)"
  exit 1
fi

# The only server stops while its vote is on the way to the most disks that a night can have.
night 1 65535 1 > lone
proposed_at=$("$PROGRAM" lone --max-delay 1 --trace | awk '$5 == "proposes" { print $2 }')
echo "stop server0 at $((proposed_at + 1))" >> lone
code=0
"$PROGRAM" lone --max-delay 1 > out || code=$?
rows=$(awk '$1 == NR - 4 && $4 == "\"draft-0-0\""' out | wc -l)
if [ "$code" -ne 1 ] || [ "$rows" -ne 65535 ] || [ "$(wc -l < out)" -ne 65539 ]; then
  echo "expected no plan and a vote on each of 65,535 disks, but got: $(head -n 5 out)"
  exit 1
fi
