# Reviews

## 2027-01-07, at 1e09877
Two bugs, both in which changes a shared rack blames. In both, the part is rightly rejected and the stored fleet is right.

Each input is a script for `tmp/main run` on a new store, and begins with these lines:

    host h1 rack=r1 memory=8 cpus=8
    host h2 rack=r2 memory=8 cpus=8
    snapshot batch
    commit batch
      place a on h2 memory=1 cpus=1 apart=db
    end
    snapshot web

### Bug 1: renaming a rack hides the change that spoiled the plan
h2 joins h1's rack (v4), and then that rack is renamed (v5 and v6).

    host h2 rack=r1 memory=8 cpus=8
    host h1 rack=east memory=8 cpus=8
    host h2 rack=east memory=8 cpus=8
    commit web
      place b on h1 memory=1 cpus=1 apart=db
    end

**The right answer** is `spoiled by v4 host h2 was set to rack=r1 memory=8 cpus=8` alone, as it is without the renaming. README.md says that a shared rack blames the new rack that brought the two machines together, and that "renaming a rack that both hosts were already in isn't blamed". See also rule 6 in NOTES.md.

**The program** blames the renaming, and leaves v4 out:

    b would share rack east with a, and both are apart=db
      spoiled by v5 host h1 was set to rack=east memory=8 cpus=8
      spoiled by v6 host h2 was set to rack=east memory=8 cpus=8

A scheduler's change is hidden too. After the snapshot, add h3 to r1, let `batch` move `a` to h3, and rename the rack of h1 and h3. Only the two renamings are listed.

### Bug 2: renumbering racks hides a rival's move onto my own host
`batch` moves `a` to h1 (v4). Then r2 is renamed r3 (v5), and r1 is renamed r2 (v6). The two hosts never share a rack.

    snapshot batch
    commit batch
      move a to h1
    end
    host h2 rack=r3 memory=8 cpus=8
    host h1 rack=r2 memory=8 cpus=8
    commit web
      place b on h1 memory=1 cpus=1 apart=db
    end

**The right answer** is `spoiled by v4 batch moved a from h2 to h1` alone, by rule 6 and "a rack's name is never to blame" in NOTES.md. Without v4 the part is accepted, and with v4 it's rejected in any rack. If h1's rack is named r4 in place of r2, the program does blame v4 alone.

**The program** blames the renaming, and leaves v4 out:

    b would share rack r2 with a, and both are apart=db
      spoiled by v6 host h1 was set to rack=r2 memory=8 cpus=8

### For the owner to decide
Each of these was tried. README.md or NOTES.md allows it, but it could hurt a user.
- **A log that's cut between two records opens with no warning,** and exit code 0, without the accepted commits after the cut. A cut inside a record does warn.
- **A `#` inside a word starts a comment.** `place a on h1 memory=1 cpus=1 apart=db#1 protected` is accepted with the label `db`, and isn't protected. A `host` line that ends in `rack=r#2` gives the rack `r`. Should those be refused?
- **A rival's placement isn't listed if its host then joins my rack.** If both come after my snapshot, only the new rack is blamed, though my part would fit without either one.
- **A rack's new name is blamed if the rack then gains a host.** Correct the name of h1's rack, add h3 to it, and put a rival on h3. My part on h1 blames the correction as well as the rival's arrival.
- **A plan may be blamed for what a new rack did.** Plan `place a on h1`, `move a to h2` and `place b on h1`, where `a` and `b` are rivals. If h2 joins h1's rack with no memory, `b` blames only the plan's own placement of `a`. It lists neither h2's change nor the rejected move.
- **A part that counted on a rejected group's eviction is told that nothing is to blame,** though the plan fitted its snapshot. The owner has accepted this.
- **A plan may act on another machine than it meant.** After a failed replacement, `move a` moves the old `a`. After a fresh `snapshot`, an old plan's `remove a` removes another scheduler's new `a`. The owner has accepted both.

### Tried, with no bug found
- 1,000 random histories of three schedulers, with 130,000 parts and 55,000 `host` lines, each statement in its own run, and checkpoints between some. A separately written model agreed on verdicts, victims, refused `host` lines, exit codes, waiting machines and `show`, with and without a snapshot. Of blame, it checked only that nothing from before the snapshot is listed, and that a plan which fits its snapshot is given some cause, the two untraced cases aside.
- 600 runs, four at a time, each sent a kill at a random moment (36 died). Every script was stored whole or not at all, and none that had succeeded was lost.
- Each file of four small stores lost, cut at every byte, and with a bit flipped in every byte. Apart from the lost ends above, the store was refused or opened at its latest version.
- A store replaced during a run, one inside another, links to the store, its files and the script, a file size limit, a full output device, and `show` piped into `run`.
- The largest and smallest numbers, keywords and non-ASCII text as names, CRLF, and 20,000 labels on a machine.
- 100,000 placements, evictions, restarts, commits, rejections, open snapshots and moves in one group, and a million placements. Each took under 5 s.

## 2027-01-07, second review, at c0f8cee
No new bug. The code hasn't changed since the review above, so its two bugs are still open.

### For the owner to decide
Each of these was tried. README.md or NOTES.md allows it, but it could hurt a user.
- **A no-break space, as in pasted text, becomes part of a name.** With U+00A0 as the space in `apart=db protected`, the machine is accepted, and its line in `show` looks just like a protected one's. But it shares a rack with another `db` machine, and another scheduler can remove it. One after `rack=r1` moves the host to a new rack that looks the same, so rivals are then accepted on both. Should names with such spaces be refused?
- **A commit may evict a machine that still fits when the commit ends.** A host with memory 10 holds `small` (2, priority 0) and `big` (8, priority 1). One plan places machines of 2 and then 6, each with `priority=5 evict`. Both old machines are evicted, and `small` waits though 2 is free. As a group, the same two evict only `big`. Is rule 5's "only if that's needed" meant for a part, or for the commit?
- **Aborting a forgotten snapshot doesn't bring the cost back down.** Leave one open over 2 million moves of 1,000 machines, and then abort it. The store stays at 160 MB, and every run, even `show`, takes 0.7 s and 1.3 GB, until about 1.2 million more moves bring a checkpoint. Without that snapshot the store is 40 KB. README.md's advice to abort, and its 200 MB for 100,000 machines, don't warn of this.
- **Rejections from an old snapshot cost far more than README.md's 10 s.** If the 500 machines on each host arrived after the snapshot, every shortage lists them all. Then 100,000 rejections take 36 s and 9 GB, and print 4.7 GB. From a fresh snapshot they take 9 s and 160 MB.
- **A host's new rack isn't listed if a rival is then placed on it.** After my snapshot, h2 joins h1's rack and gets a rival. My part on h1 blames only "placed a on h2", though my snapshot has h2 in another rack. The first review lists the opposite order.
- **A cut that was undone is still blamed.** Set a host's memory from 16 to 0, back to 16, and then to 12. A part that needs 14 blames the cut to 0 as well as the cut to 12.
- **A plan is blamed for an eviction that another commit forced on it.** Plan `place d on h1 … evict` and `remove c`, where `c` is another scheduler's, and `d` fits beside it in the snapshot. If h1 then fills up, `d` evicts `c`, and the removal is rejected with `machine c belongs to …`. Only my own eviction is listed, and `c` is left waiting.
- **A script whose lines end in a bare CR does nothing if it begins with a comment.** It prints nothing, and its exit code is 0.

### Tried, with no bug found
- 727,000 small plans that fit their snapshots and were then spoiled. A separately written model agreed on every verdict. Blame was compared with cause, by replaying each history with every subset of its changes. The differences were sorted into kinds, and the shortest case of many kinds was read, not of all. Those came down to the rules in NOTES.md, the gaps in these two reviews, and bug 2.
- 400 random stores written by builds of three earlier commits (2fc9532, 8ca14f8 and e0a7fd8), with checkpoints and open snapshots. The present build showed the same fleet and snapshots. Further statements gave the same reports in one run as in a run each, with checkpoints between some. Afterward, the earlier build either showed the same or refused the store, and did it no harm.
- A checkpointed store of 60,000 machines, with each file lost, zeroed, cut and with bits flipped. Also copies whose two files came from different moments, across a checkpoint too. Each was refused, or opened at a version that it had really had.
- 1,500 runs on one store, whose log stayed small, and a checkpoint of 2 GB.
- A stalled reader of `show`, and a stalled sender of a script. Neither held up another run.
- Closed standard streams, a script from a pipe's path, empty and non-UTF-8 paths, schedulers named like options, and a folder that already held somebody else's `ledger.0` or `ledger.1`.
