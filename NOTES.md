# Notes

## Open questions about the spec
- "A host that leaves and comes back is still blamed for its return" is read as keeping the blame that there was. So a host that returns to where the snapshot had it isn't blamed: if h2 joins h1's rack, and h1 then leaves and comes back, only h2's change is listed. Should h1's return be listed too?

## Rules that must always hold
1. No host is ever committed beyond its memory or its processors.
2. Machines that must be kept apart never share a rack.
3. My placement is never rejected merely because its host changed since my snapshot. If it still fits, it's accepted.
4. My group is placed entirely or not at all, and if it's rejected, it evicts nothing.
5. My machine is evicted only for higher-priority work that asked to evict, only if that's needed, and never if it's protected.
6. A rejection tells me which changes spoiled my plan, and blames no others.
7. If my part is rejected for a shortage, a shared rack, a taken name or a missing machine, and an earlier rejected part would have taken the machine in its way elsewhere or placed the missing one, it points me to that part. It never points to an unrelated one. README.md gives the exact cases.
8. What I was told is accepted survives a crash or a power cut, and a commit is never half stored.
9. Eviction never loses a machine that I own. It's listed at each of my snapshots, through crashes and checkpoints, until I restart or remove it.
10. No other scheduler moves or removes my protected or waiting machine.
11. A waiting machine takes no room, and a rejected group restarts nothing.
12. Changing a host's rack never moves, evicts or alters a machine.
13. A host's new rack survives crashes and checkpoints, and a snapshot that I took before it still shows the old one.
14. A `#` or a hidden space never silently costs me a label, a rack or protection.
15. Renaming a rack afterward never hides the change that spoiled my plan.
16. Shrinking the store, even through a crash, loses nothing accepted, and nothing that an open snapshot or a waiting machine's listing needs.

## Other rules that a user would notice
The owner has settled these seven readings of the spec:
- Rule 5's "only if that's needed" is meant for each part. A machine that one part evicts may fit again by the end of the commit, and goes on waiting.
- Eviction settles a separation rule as well as making room. A part that may evict also evicts a lower-priority machine that it has to keep apart from, anywhere in the rack.
- A group of mixed priorities evicts only machines below its lowest priority, so nobody is evicted for the sake of an equal or a lesser machine.
- A group isn't a group after its commit. A later commit may move, remove or evict one of its machines. Mark them `protected` to rule out eviction.
- If two schedulers move or remove the same machine, the first to commit wins. The other is rejected, since its plan was about a machine that has changed. A change to the machine's host alone never does that.
- A commit doesn't name its snapshot's version. So a script that commits and then takes the next snapshot is judged afresh if it's sent again after exit code 4, and is told that its own machines' names are taken.
- A move isn't traced to its machine's failed replacement, which is a limit of rule 7. If `remove a` and `place a` are rejected, a later `move a` is about the old `a`. It may be accepted, or be told that nothing is to blame.

The rest:
- To make room, candidates are kept from the highest priority down, and then in order of name, as long as they fit. The rest are evicted. So a small machine may stay where a larger one of higher priority goes.
- A scheduler is whoever uses its name. So to clear a retired scheduler's waiting or protected machines, commit under that name.
- A waiting machine's eviction, restart and removal each count as a change to it.
- A machine from a store that predates owners never gets one, even if it's moved. Once a commit has evicted it, that commit's later parts find it missing, even if it had changed since the snapshot.
- A commit never evicts a machine that it has itself placed, moved or restarted. It may restart a machine of its own that it has just evicted.
- `machine NAME belongs to OWNER` has the same place among the reasons as a missing machine, and that move's unknown host isn't mentioned.
- A plan is checked against the fleet as it is now, so it can use room that its snapshot didn't have.
- A shortage blames each machine that has arrived since the snapshot, still takes that resource and can't be evicted, and each cut in the host's capacity if it's smaller than it was. That may include the plan's own earlier parts. README.md says when those are listed.
- For a host that was added after the snapshot, cuts count from its first capacity, and new racks from its first rack.
- A taken name blames the change that last took it, and a missing machine the change that last freed its name. A restart is an arrival, but doesn't take a name. None is blamed if the snapshot already had the name taken, or lacked the machine. A changed machine blames all of its changes since the snapshot.
- A shared rack is judged at the moment when the rival and the part's host last came together. It blames the change that had last brought the rival into that rack, which may be its host's new rack, and the one that had last brought the part's own host there. Neither is blamed if the snapshot already had that same rival, or that host, in the rack. A rival that has come back only counts as that if the part's host joined a host that the snapshot had there too: the rival's old host, or its present one.
- Two hosts count as together all through a renaming. The first may go by way of other names, but the second's next new rack has to be the one that the first is then in.
- Hosts that shared a rack in the snapshot, and still do, count as having been in it all along. The part's host isn't blamed if the rival came in on a host that shared its old rack. And a rival that shared that rack in the snapshot blames nothing, unless the plan has tried to move it.
- If the plan chose the rival's host too, in the same part or an accepted one, the racks that are blamed are those two hosts' new ones when they last came together, unless they shared a rack in the snapshot. The same goes for a rejected move that would now have left the rival in the rack, if nothing else is to blame.
- A machine that's replaced by its like, with the same name and host, isn't blamed for a shortage or a shared rack, even if the new one has another owner.
- If another commit has removed a machine, a plan may place a new one under that name, and then move or remove it.
- A shortage isn't traced through a machine that the part itself names, since the part decides where that one goes.
- A part that moves or removes a changed machine is rejected for that alone, even if its own commit has since made the machine wait. One with an unknown or taken name, or a machine that it may not touch, isn't checked for room or racks.
- A group names each machine once, and can't hold another group. An empty group is accepted.
- A move to the machine's own host, or a `host` line that changes nothing, succeeds and isn't a change.
- A `host` line is refused if its new rack would break rule 2, whatever the machines' priorities. Each line is judged by itself, so two hosts with rival machines trade racks by way of a third name.
- Hosts are never removed. To retire one, empty it and set its capacity to 0.
- Memory and processors are whole numbers from 0 to 2^63 - 1, in any unit. A priority may be negative.
- A name is any word without `=`, `,`, `#`, a control character or a hidden space, and its case matters.
- A name with a hidden space can be used if the store has it when the script begins, for that kind of thing. The store has a scheduler that has a snapshot or owns a machine, and a machine that runs, waits or has gone since the oldest open snapshot. `place` and `group` never give such a name, even to replace a machine that had it.
- A commit that's sent again is refused with exit code 2, since its snapshot is used up, unless the scheduler has taken another.
- The store's files are private to the user who made them. `show` needs to write there too, since it repairs the log after a crash.
- A damaged log is refused and left as it is. But one that has lost its end, as in a partial copy, can't be told from a crash. It opens without its last scripts, and may say so on standard error.
