#!/bin/sh
# Commits a plan of 300,000 rejected parts that all concern one machine. Looking back through the
# plan for each reason would take far too long.
set -eu
. "$(dirname "$0")/helpers.sh"

repeat() { yes "$2" | head -n "$1"; }

{
  printf 'host h%s rack=r1 memory=%s cpus=8\n' 1 8 2 0
  printf 'snapshot web\ncommit web\nplace old on h1 memory=8 cpus=1 apart=db\n'
  printf 'group g\nremove old\nremove nobody\nend\n'
  repeat 100000 'move old to h2'
  repeat 100000 'place old on h1 memory=1 cpus=1'
  repeat 100000 'place new on h1 memory=1 cpus=1 apart=db'
  echo end
} > plan

code=0
"$PROGRAM" run db plan > out || code=$?
[ "$code" = 1 ]

# The taken names and the shared racks follow from the group, and the shortages from the last move.
expect_count 200000 'follows from rejected part 2: group g$'
expect_count 100000 'follows from rejected part 100002: move old to h2$'
expect_count 300000 'follows from'
