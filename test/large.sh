#!/bin/sh
# Takes 100,000 machines on 2,000 hosts through placement, rejection, eviction, restarts and
# checkpoints.
set -eu
. "$(dirname "$0")/helpers.sh"

# Prints a line for each host and each slot on it, with the host's number for %h and the slot's for %s.
each_slot() {
  awk -v slots="$1" -v line="$2" 'BEGIN {
    n = split(line, pieces, "%")
    for (h = 0; h < 2000; h++) for (s = 0; s < slots; s++) {
      text = pieces[1]
      for (i = 2; i <= n; i++) text = text (pieces[i] ~ /^h/ ? h : s) substr(pieces[i], 2)
      print text
    }
  }'
}

{
  each_slot 1 'host h%h rack=r%h memory=200 cpus=50'
  printf 'snapshot late\nsnapshot batch\ncommit batch\n'
  each_slot 50 'place v%h-%s on h%h memory=4 cpus=1 priority=%s apart=slot%s'
  echo end
} | "$PROGRAM" run db > out
expect_count 1 '^commit batch: 100000 accepted, 0 rejected$'

# This snapshot is from before all of those placements.
{ echo 'commit late'; each_slot 1 'place l%h on h%h memory=4 cpus=0'; echo end; } > plan
code=0
"$PROGRAM" run db plan > out || code=$?
[ "$code" = 1 ]
expect_count 2000 '^  rejected'
expect_count 100000 'spoiled by'

{
  printf 'snapshot web\ncommit web\ngroup all evict\n'
  each_slot 25 'place w%h-%s on h%h memory=4 cpus=1 priority=99'
  printf 'end\nend\n'
} | "$PROGRAM" run db > out
expect_count 50000 'web evicted'

"$PROGRAM" show db > out
expect_count 2000 'memory=200/200 cpus=50/50$'
expect_count 50000 'machine v.* priority=\(2[5-9]\|[34][0-9]\) '
expect_count 50000 'machine w'
expect_count 50000 '^  waiting v.* owner=batch$'

# Everything of batch's that still runs is evicted too.
{
  printf 'snapshot web\ncommit web\n'
  each_slot 1 'place x%h on h%h memory=100 cpus=25 priority=99 evict'
  echo end
} | "$PROGRAM" run db > out
expect_count 50000 'web evicted'

# Looking through the 100,000 waiting machines for each of these would take far too long.
yes 'snapshot web' | head -n 300000 | "$PROGRAM" run db > out
expect_count 300000 '^snapshot web'
expect_count 0 'waiting'

{
  each_slot 1 'host h%h rack=r%h memory=400 cpus=100'
  printf 'snapshot batch\ncommit batch\n'
  each_slot 50 'move v%h-%s to h%h'
  printf 'end\nsnapshot batch\n'
} | "$PROGRAM" run db > out
expect_count 100000 '^  waiting'
expect_count 100000 'batch restarted'
