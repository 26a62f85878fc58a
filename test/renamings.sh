#!/bin/sh
# Rejects 100,000 parts for sharing a rack, first after 100,000 renamings of it, and then after one
# host has had 200,000 other racks. Going through those for each reason, or for each of the rivals'
# hosts, would take far too long.
set -eu

# Tries each of the 100,000 labels on the host `mine`. Each has to blame this new rack, and no other.
expect_blame() {
  code=0
  {
    echo 'commit web'
    seq 100000 | sed 's/.*/place w& on mine memory=0 cpus=0 apart=l&/'
    echo end
  } | "$PROGRAM" run "$1" > out || code=$?
  [ "$code" = 1 ]
  grep 'spoiled by .* host ' out | uniq -c | tr -s ' ' > blamed
  echo " 100000 spoiled by $2 memory=8 cpus=8" | diff - blamed
}

{
  printf 'host %s rack=%s memory=8 cpus=8\n' mine a theirs b
  printf 'snapshot web\nhost mine rack=b memory=8 cpus=8\n'
  seq 100000 | sed 's/.*/host mine rack=r& memory=8 cpus=8/; p; s/mine/theirs/'
  printf 'snapshot batch\ncommit batch\n'
  seq 100000 | sed 's/.*/place v& on theirs memory=0 cpus=0 apart=l&/'
  echo end
} | "$PROGRAM" run renamed > out
expect_blame renamed 'v3 host mine was set to rack=b'

{
  echo 'host mine rack=a memory=8 cpus=8'
  seq 100000 | sed 's/.*/host h& rack=b memory=8 cpus=8/'
  printf 'snapshot web\ncommit web\n'
  seq 100000 | sed 's/.*/place v& on h& memory=0 cpus=0 apart=l&/'
  printf 'end\nsnapshot web\n'
  seq 200000 | sed 's/.*/host mine rack=r& memory=8 cpus=8/'
  echo 'host mine rack=b memory=8 cpus=8'
} | "$PROGRAM" run roamed > out
expect_blame roamed 'v400002 host mine was set to rack=b'
