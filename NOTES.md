# Notes

## Rules that must always hold
1. No host is ever committed beyond its memory or its processors.
2. Machines that must be kept apart never share a rack.
3. My placement is never rejected merely because its host changed since my snapshot. If it still fits, it's accepted.
4. My group is placed entirely or not at all, and if it's rejected, it evicts and restarts nothing.
5. My machine is evicted only for higher-priority work that asked to evict, only if that part needs it, and never if it's protected.
6. A rejection tells me which changes spoiled my plan, and blames no others. Renaming a rack afterward never hides one.
7. If my part is rejected for a shortage, a shared rack, a taken name or a missing machine, and an earlier rejected part would have taken the machine in its way elsewhere or placed the missing one, it points me to that part. It never points to an unrelated one. The exact cases are below.
8. What I was told is accepted survives a crash or a power cut, and a commit is never half stored.
9. Eviction never loses a machine that I own. It's listed at each of my snapshots, through crashes and checkpoints, until I restart or remove it.
10. No other scheduler moves or removes my protected or waiting machine.
11. A waiting machine takes no room.
12. Changing a host's rack never moves, evicts or alters a machine.
13. A host's new rack survives crashes and checkpoints, and a snapshot that I took before it still shows the old one.
14. A `#` or a hidden space never silently costs me a label, a rack or protection.
15. Shrinking the store, even through a crash, loses nothing accepted, and nothing that an open snapshot or a waiting machine's listing needs.

## Other rules that a user would notice

### Scripts and hosts
- A name is any word without `=`, `,`, `#`, a control character or a hidden space, and its case matters.
- A name with a hidden space can be used if the store has it when the script begins, for that kind of thing. The store has a scheduler that has a snapshot or owns a machine, and a machine that runs, waits or has gone since the oldest open snapshot. `place` and `group` never give such a name, even to replace a machine that had it.
- Memory and processors are whole numbers from 0 to 2^63 - 1, in any unit. A priority may be negative.
- A group names each machine once, and can't hold another group. An empty group is accepted.
- A scheduler is whoever uses its name. So to clear a retired scheduler's waiting or protected machines, commit under that name.
- A `host` line never evicts, whatever the machines' priorities. Each line is judged by itself, so two hosts with rival machines trade racks by way of a third name.
- Hosts are never removed. To retire one, empty it and set its capacity to 0.

### Commits
- A plan can use room that its snapshot didn't have.
- A waiting machine's eviction, restart and removal each count as a change to it. A move to the machine's own host succeeds, and isn't a change.
- If another commit has removed a machine, a plan may place a new one under that name, and then move or remove it.
- A group isn't a group after its commit. A later commit may move, remove or evict one of its machines.
- A commit doesn't name its snapshot's version. So one that's sent again is refused with exit code 2, unless the scheduler has taken another snapshot, as a script may do after its commit. Then it's judged afresh, and is told that its own machines' names are taken.

### Eviction
- A part that may evict also evicts a lower-priority machine that it has to keep apart from, anywhere in the rack.
- To make room, candidates are kept from the highest priority down, and then in order of name, as long as they fit. The rest are evicted. So a small machine may stay where a larger one of higher priority goes.
- A commit may restart a machine of its own that it has just evicted.

### Which reasons a rejection gives
- A part that moves or removes a changed machine is rejected for that alone, even if its own commit has since made the machine wait. But once a commit has evicted a machine that has no owner, its later parts find that machine missing, even if it had changed.
- A part with an unknown or taken name, or a machine that it may not touch, isn't checked for room or racks.
- `machine NAME belongs to OWNER` has the same place among the reasons as a missing machine, and that move's unknown host isn't mentioned.

### What each reason lists
| Reason | It's spoiled by | It follows from a rejected part that would have |
|-|-|-|
| A shortage | the arrival of each machine that still takes the resource and can't be evicted, even by the plan's own earlier parts, and each cut in the host's capacity if it's smaller than it was | removed or moved off that host a machine that takes the resource and can't be evicted |
| A shared rack | what brought the two together, as the next section says | removed the rival or moved it out of that rack, unless the rival is in the part being judged |
| A taken name | the change that last took it, unless the snapshot had it taken | removed that machine |
| A missing machine | the change that last freed its name, unless the snapshot lacked it | placed it |
| A changed machine | all of its changes | placed it, if it neither runs nor waits now |
| Another scheduler's machine | its eviction in the same commit | |

- A shortage lists its changes and parts only if it would vanish without all of those arrivals, cuts and machines together, counting each machine once. It isn't traced through a machine that the part itself names.
- A restart is an arrival, but doesn't take a name.
- A machine that's replaced by its like, with the same name and host, isn't blamed for a shortage or a shared rack, even if the new one has another owner.
- For a host that was added after the snapshot, cuts count from its first capacity, and new racks from its first rack.
- For each machine, the latest such rejected part is listed, or none if an accepted part has named the machine since. Racks are as they are at the commit, an unknown host counts as elsewhere, and why that part was rejected doesn't matter.
- Two things aren't traced, so a part that counted on one may be told that nothing is to blame. One is an eviction that an earlier part might have made. The other is a failed replacement: if `remove a` and `place a` are rejected, a later `move a` is judged by the old machine's size, labels and priority, and may even be accepted.

### What spoiled a shared rack
A shared rack blames the changes that brought the rival and the part's host into one rack, as of the moment when they last came together. Those are the change that had last brought the part's host there, and one of these:

| If the rival is | The rival's side is |
|-|-|
| in the part itself | its host's new rack |
| in an accepted part of the plan | its host's new rack, and the placement, move or restart that brought the rival into the rack, if one did |
| any other machine | the change that had last brought it into the rack, which may be its host's new rack. If it came in on a host that shared the snapshot's rack with the part's host, the part's host isn't blamed |

If that leaves nothing to list, and a rejected move would now have left the rival in the rack, it's judged as if that move were in the part itself.

Nothing is blamed for being where the snapshot had it, even if it has left and come back. So if h2 joins h1's rack, and h1 then leaves and comes back, only h2's change is blamed, but if it's h2 that leaves and comes back, its return is. A rival that shared the part's rack in the snapshot isn't blamed, and nor is the part's host, unless the plan has tried to move the rival. A rival only counts as having come back if the part's host joined a host that the snapshot had in that rack too: the rival's old host, or its present one.

Two hosts count as together all along if they shared a rack in the snapshot and still do. They also stay together through a renaming, in which one leaves their rack and the other follows it, even if the new name was once another rack's. The first may go by way of other names, but the second's next new rack has to be the one that the first is then in. Only those two hosts are looked at, so if they really are moved to another rack, one after the other, that's taken for a renaming. A renaming is blamed like any new rack if it began before the snapshot, or if the two only came to share the rack afterward.

### The store's files
- They're private to the user who made them. `show` needs to write there too, since it repairs the log after a crash.
- A damaged log is refused, and isn't altered. But one that has lost its end, as in a partial copy, can't be told from a crash. It opens without its last scripts, and may say so on standard error.
