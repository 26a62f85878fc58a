# Reviews

## 2027-01-07, at 1e09877
Two bugs, both in which changes a shared rack blames. In both, the part is rightly rejected and the stored fleet is right.

Each input is a script for `tmp/main run` on a new store, and begins with these lines:

    host h1 rack=r1 memory=8 cpus=8
    host h2 rack=r2 memory=8 cpus=8
    snapshot batch
    commit batch
      place a on h2 memory=1 cpus=1 apart=db
    end
    snapshot web

### Bug 1: renaming a rack hides the change that spoiled the plan
h2 joins h1's rack (v4), and then that rack is renamed (v5 and v6).

    host h2 rack=r1 memory=8 cpus=8
    host h1 rack=east memory=8 cpus=8
    host h2 rack=east memory=8 cpus=8
    commit web
      place b on h1 memory=1 cpus=1 apart=db
    end

**The right answer** is `spoiled by v4 host h2 was set to rack=r1 memory=8 cpus=8` alone, as it is without the renaming. README.md says that a shared rack blames the new rack that brought the two machines together, and that "renaming a rack that both hosts were already in isn't blamed". See also rule 6 in NOTES.md.

**The program** blames the renaming, and leaves v4 out:

    b would share rack east with a, and both are apart=db
      spoiled by v5 host h1 was set to rack=east memory=8 cpus=8
      spoiled by v6 host h2 was set to rack=east memory=8 cpus=8

A scheduler's change is hidden too. After the snapshot, add h3 to r1, let `batch` move `a` to h3, and rename the rack of h1 and h3. Only the two renamings are listed.

### Bug 2: renumbering racks hides a rival's move onto my own host
`batch` moves `a` to h1 (v4). Then r2 is renamed r3 (v5), and r1 is renamed r2 (v6). The two hosts never share a rack.

    snapshot batch
    commit batch
      move a to h1
    end
    host h2 rack=r3 memory=8 cpus=8
    host h1 rack=r2 memory=8 cpus=8
    commit web
      place b on h1 memory=1 cpus=1 apart=db
    end

**The right answer** is `spoiled by v4 batch moved a from h2 to h1` alone, by rule 6 and "a rack's name is never to blame" in NOTES.md. Without v4 the part is accepted, and with v4 it's rejected in any rack. If h1's rack is named r4 in place of r2, the program does blame v4 alone.

**The program** blames the renaming, and leaves v4 out:

    b would share rack r2 with a, and both are apart=db
      spoiled by v6 host h1 was set to rack=r2 memory=8 cpus=8

### For the owner to decide
Each of these was tried. README.md or NOTES.md allows it, but it could hurt a user.
- **A log that's cut between two records opens with no warning,** and exit code 0, without the accepted commits after the cut. A cut inside a record does warn.
- **A `#` inside a word starts a comment.** `place a on h1 memory=1 cpus=1 apart=db#1 protected` is accepted with the label `db`, and isn't protected. A `host` line that ends in `rack=r#2` gives the rack `r`. Should those be refused?
- **A rival's placement isn't listed if its host then joins my rack.** If both come after my snapshot, only the new rack is blamed, though my part would fit without either one.
- **A rack's new name is blamed if the rack then gains a host.** Correct the name of h1's rack, add h3 to it, and put a rival on h3. My part on h1 blames the correction as well as the rival's arrival.
- **A plan may be blamed for what a new rack did.** Plan `place a on h1`, `move a to h2` and `place b on h1`, where `a` and `b` are rivals. If h2 joins h1's rack with no memory, `b` blames only the plan's own placement of `a`. It lists neither h2's change nor the rejected move.
- **A part that counted on a rejected group's eviction is told that nothing is to blame,** though the plan fitted its snapshot. The owner has accepted this.
- **A plan may act on another machine than it meant.** After a failed replacement, `move a` moves the old `a`. After a fresh `snapshot`, an old plan's `remove a` removes another scheduler's new `a`. The owner has accepted both.

### Tried, with no bug found
- 1,000 random histories of three schedulers, with 130,000 parts and 55,000 `host` lines, each statement in its own run, and checkpoints between some. A separately written model agreed on verdicts, victims, refused `host` lines, exit codes, waiting machines and `show`, with and without a snapshot. Of blame, it checked only that nothing from before the snapshot is listed, and that a plan which fits its snapshot is given some cause, the two untraced cases aside.
- 600 runs, four at a time, each sent a kill at a random moment (36 died). Every script was stored whole or not at all, and none that had succeeded was lost.
- Each file of four small stores lost, cut at every byte, and with a bit flipped in every byte. Apart from the lost ends above, the store was refused or opened at its latest version.
- A store replaced during a run, one inside another, links to the store, its files and the script, a file size limit, a full output device, and `show` piped into `run`.
- The largest and smallest numbers, keywords and non-ASCII text as names, CRLF, and 20,000 labels on a machine.
- 100,000 placements, evictions, restarts, commits, rejections, open snapshots and moves in one group, and a million placements. Each took under 5 s.
