#!/bin/sh
# Sixteen real processes plan from equal snapshots, and then race to commit a pair of machines each.
# Exactly five pairs fit.
set -eu

schedulers=$(seq 1 16)
{
  echo "host h1 rack=r1 memory=10 cpus=100"
  echo "host h2 rack=r2 memory=100 cpus=100"
  for s in $schedulers; do echo "snapshot s$s"; done
} | "$PROGRAM" run db > /dev/null

for s in $schedulers; do
  cat > "plan$s" <<END
commit s$s
  group pair
    place a$s on h2 memory=2 cpus=1 apart=pair$s
    place b$s on h1 memory=2 cpus=1 apart=pair$s
  end
end
END
  { code=0; "$PROGRAM" run db "plan$s" > "out$s" || code=$?; echo $code > "code$s"; } &
done
wait

"$PROGRAM" show db > fleet
grep -qx '  host h1 rack=r1 memory=10/10 cpus=5/100' fleet
grep -qx '  host h2 rack=r2 memory=10/100 cpus=5/100' fleet

# Each winner has both of its machines. Each loser has neither, and is told of all five winners.
for s in $schedulers; do
  echo "$(cat "code$s") $(grep -c "machine [ab]$s " fleet) $(grep -c 'spoiled by' "out$s")"
done | sort | uniq -c | sed 's/^ *//' > results
printf '5 0 2 0\n11 1 0 5\n' | diff - results
