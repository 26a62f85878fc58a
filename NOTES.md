# Notes

## Open questions about the spec
- **May eviction settle a separation rule, or only make room?** It does both. A part that may evict also evicts a lower-priority machine that it has to keep apart from, anywhere in the rack.
- **What may a group of mixed priorities evict?** Only machines below its lowest priority, so nobody is evicted for the sake of an equal or a lesser machine.
- **Does a group stay a group after its commit?** No. A later commit may move, remove or evict one of its machines. Mark them `protected` to rule out eviction.
- **What if two schedulers move or remove the same machine?** The first to commit wins. The other is rejected, since its plan was about a machine that has changed. A change to the machine's host alone never does that.

## Rules that must always hold
1. No host is ever committed beyond its memory or its processors.
2. Machines that must be kept apart never share a rack.
3. My placement is never rejected merely because its host changed since my snapshot. If it still fits, it's accepted.
4. My group is placed entirely or not at all, and if it's rejected, it evicts nothing.
5. My machine is evicted only for higher-priority work that asked to evict, only if that's needed, and never if it's protected.
6. A rejection tells me which changes spoiled my plan, and blames no others.
7. What I was told is accepted survives a crash or a power cut, and a commit is never half stored.
