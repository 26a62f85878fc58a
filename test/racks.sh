#!/bin/sh
# Gives one host 200,000 new racks, moves a host of 100,000 machines, and rejects 100,000 parts for
# sharing a rack. Looking through a host's changes for each reason would take far too long.
set -eu
. "$(dirname "$0")/helpers.sh"

{
  printf 'host %s rack=%s memory=8 cpus=8\n' full a empty b
  printf 'snapshot web\ncommit web\n'
  seq 100000 | sed 's/.*/place v& on full memory=0 cpus=0 apart=l&/'
  printf 'end\nsnapshot web\n'
  seq 200000 | sed 's/.*/host empty rack=r& memory=8 cpus=8/'

  # These leave the rack alone, so they take no time for each machine.
  seq 100000 | sed 's/.*/host full rack=a memory=8 cpus=&/'
  echo 'host full rack=r200000 memory=8 cpus=8'
} | "$PROGRAM" run db > out

"$PROGRAM" show db web > out
expect_count 1 '^  host full rack=a '
expect_count 1 '^  host empty rack=b '

{
  echo 'commit web'
  seq 100000 | sed 's/.*/place w& on empty memory=0 cpus=0 apart=l&/'
  echo end
} > plan
code=0
"$PROGRAM" run db plan > out || code=$?
[ "$code" = 1 ]
expect_count 100000 'spoiled by v300002 host empty was set to rack=r200000 '
expect_count 100000 'spoiled by v400003 host full was set to rack=r200000 '
expect_count 200000 'spoiled by'
