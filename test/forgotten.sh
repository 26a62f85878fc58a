#!/bin/sh
# Leaves a snapshot open over 2 million moves of 1,000 machines, and then ends it in each way.
set -eu

{
  printf 'host h%s rack=r1 memory=1000 cpus=1000\n' 0 1
  printf 'snapshot web\ncommit web\n'
  seq 1000 | sed 's/.*/place m& on h0 memory=1 cpus=1/'
  printf 'end\nsnapshot forgotten\n'
  awk 'BEGIN {
    for (round = 1; round <= 2000; round++) {
      print "snapshot web\ncommit web"
      for (m = 1; m <= 1000; m++) print "move m" m " to h" round % 2
      print "end"
    }
  }'
  echo show
} | "$PROGRAM" run swollen > out
sed -n '/^fleet/,$p' out | grep -v '^snapshot' > before
[ "$(cat swollen/* | wc -c)" -gt 100000000 ]

for ending in 'abort forgotten' 'commit forgotten\nend' 'snapshot forgotten'; do
  rm -rf db
  mkdir db
  cp swollen/* db
  printf '%b\n' "$ending" | "$PROGRAM" run db > out
  size=$(cat db/* | wc -c)
  [ "$size" -le 3000000 ] || { echo "the store has $size bytes after '$ending'"; exit 1; }
  "$PROGRAM" show db | grep -v '^snapshot' | diff before -
done
