# fleet

fleet keeps track of which virtual machines run on which hosts, when several schedulers share those hosts. Each scheduler plans from its own snapshot of the fleet, so its plan may be out of date when it arrives. fleet checks the plan's memory, processors and rack separation against the hosts as they are now, and evicts lower-priority machines where the plan permits. It stores the parts that still fit on the disk, and returns the others with the changes that spoiled them.

## Running it

    stet build                          # writes tmp/main
    tmp/main run STORE [SCRIPT]         # runs a script, or standard input
    tmp/main show STORE [SCHEDULER]     # prints the fleet, or a scheduler's snapshot of it

STORE is a folder, which the first `run` creates. In this example, two schedulers plan from the same snapshot, and `batch` commits first.

```sh
tmp/main run tmp/demo <<'END'
host h1 rack=r1 memory=16 cpus=8
host h2 rack=r2 memory=16 cpus=8
snapshot web
snapshot batch

commit batch
  place index on h1 memory=10 cpus=2 protected
  place crunch on h2 memory=12 cpus=4
end

commit web
  group db evict
    place db1 on h1 memory=8 cpus=2 priority=10 apart=db
    place db2 on h2 memory=8 cpus=2 priority=10 apart=db
  end
  place cache on h1 memory=4 cpus=1
  place api on h2 memory=6 cpus=2 priority=5 evict
end
END
```

It prints this report, and exits with 1 because a part was rejected.

```text
snapshot web at v2
snapshot batch at v2
commit batch: 2 accepted, 0 rejected
  accepted place index on h1
    v3 batch placed index on h1
  accepted place crunch on h2
    v4 batch placed crunch on h2
commit web: 2 accepted, 1 rejected
  rejected group db
    h1 is short of memory: 8 needed, 6 available
      spoiled by v3 batch placed index on h1
  accepted place cache on h1
    v5 web placed cache on h1
  accepted place api on h2
    v6 web placed api on h2
    v7 web evicted crunch from h2
```

The group no longer fits on h1, so it places nothing and leaves `crunch` alone. `cache` is accepted though h1 has changed, and `api` evicts `crunch`, which then waits for `batch`. Snapshots are stored too, so each statement could have come from its own run of the command. Runs on one store wait their turn.

A first run also prints this line on standard error. If you see it later, check the folder's name.

    journal: ledger wasn't in tmp/demo, so a new empty one was created there

## Scripts
A line holds one statement, and indentation means nothing. `#` starts a comment at the start of a line, or after a space or a tab.

| Statement | What it does |
|-|-|
| `host NAME rack=R memory=N cpus=N` | Adds a host, or changes its rack or capacity, as one change. A line that changes nothing isn't a change. The host's machines stay on it, unchanged. It can't shrink below its load, or join a rack where a machine shares a label with one of its own. |
| `snapshot SCHEDULER` | Gives the scheduler a snapshot of the fleet, in place of any that it had, and lists its waiting machines. |
| `show [SCHEDULER]` | Prints the fleet and the open snapshots, or what that scheduler's snapshot holds. |
| `commit SCHEDULER` … `end` | Tries each part of the plan in order, and uses up the snapshot. |
| `abort SCHEDULER` | Drops the snapshot. |

Each part of a plan is one of these:

| Part | What it proposes |
|-|-|
| `place NAME on HOST memory=N cpus=N [priority=N] [apart=LABEL,…] [protected] [evict]` | A new machine. Its priority is 0 unless it's given. Machines that share a label never share a rack. |
| `move NAME to HOST [evict]` | A new host for a machine, or the restart of a waiting one. |
| `remove NAME` | The end of a machine, whether it's running or waiting. |
| `group NAME [evict]` … `end` | Several of the above, which succeed together. It's judged by the state that it leaves, so it can swap machines between full hosts. |

A part with `evict` may evict machines that are in its way, if they aren't `protected` and have a lower priority than all that it places, moves or restarts. It evicts only what it needs to. If two schedulers move or remove the same machine, the first to commit wins.

| Exit code | Meaning |
|-|-|
| 0 | Everything was accepted, and is on the disk. |
| 1 | Some parts were rejected. The rest is on the disk. |
| 2 | The command line or the script has a mistake. None of the script was stored. |
| 3 | The store couldn't be read or written. None of the script was stored. |
| 4 | The report was lost, or the disk failed in a way that leaves the outcome unknown. `show` tells which state the store is in. |

Any other code, as after a kill or running out of memory, leaves the outcome unknown too.

## Owners and waiting machines
A machine belongs to the scheduler whose commit placed it, whoever moves it later, and `show` ends its line with `owner=SCHEDULER`. Only its owner may move or remove a machine that's protected or waiting. Anybody may move or remove the others.

An evicted machine waits on no host. It keeps its name, size, priority, labels and owner, but takes no room and keeps nobody out of a rack. Each `snapshot` lists that scheduler's waiting machines, oldest eviction first, and `show` lists everybody's after the last host. After the example above, `snapshot batch` prints this:

```text
snapshot batch at v7
  waiting crunch memory=12 cpus=4 priority=0 owner=batch
    v7 web evicted crunch from h2
```

It never restarts by itself. `move crunch to HOST [evict]` restarts it, and is judged as a new placement would be. `remove crunch` gives it up, and frees its name.

## Why a part was rejected
Each reason lists the changes since the snapshot that spoiled the part, and then the earlier rejected parts of the commit that it follows from, once each and in plan order. Parts count from 1, accepted ones included. A reason that lists nothing says `no change since the snapshot is to blame`.

```text
  rejected move old to h2
    h2 is short of memory: 10 needed, 4 available
      spoiled by v4 batch placed crunch on h2
  rejected place big on h1
    h1 is short of memory: 12 needed, 6 available
      follows from rejected part 1: move old to h2
```

A host's new rack is listed as `v5 host h1 was set to rack=r2 memory=8 cpus=8`, and a change that left its rack alone has no `rack=`. NOTES.md says exactly what each reason lists, and what isn't traced.

## What's proved, and what's tested
These rules are proved of the engine in memory, for every input. That the next run loads the same state from the disk is only tested.
- No host is committed beyond its memory or processors, and no two machines that share a label share a rack. These two rules are checked on every placement and every change to a host, including those loaded from the disk. It's proved that nothing gets past that check, and that an accepted part never fails it.
- A host is added, resized or given a new rack exactly when its machines fit it, and share no label with another host's in that rack. That changes no other host and no machine, running or waiting. A refusal changes nothing.
- A commit answers every part of its plan, and judges each on the fleet that the parts before it left. It uses up the snapshot, and without one it changes nothing.
- A part, single or group, is accepted exactly when all of these hold:
  - Its hosts exist, and its new machines' names are free.
  - Each machine that it moves, restarts or removes exists, hasn't been changed by another commit since the snapshot, and isn't another scheduler's protected or waiting one.
  - It has room and keeps rivals in different racks, once all that it may evict is out of the way.
- A machine counts as changed once another scheduler's commit has left it different. A change to its host never counts, nor does a commit that neither evicts it nor names it in an accepted part.
- A rejected part changes nothing, so it evicts and restarts nothing. An accepted part has every one of its proposals carried out.
- A part changes no other machine, except to evict an unprotected one of lower priority, when it asked to evict. No machine that it evicts could be put back beside those that it leaves.
- A placed machine belongs to the scheduler that committed it, and a move or a restart changes nothing but its host.
- An evicted machine that has an owner waits, with the same size, priority, labels and owner. It goes on waiting, unchanged, until its owner restarts or removes it.
- A waiting machine is on no host, so it adds to no load and keeps nobody out of a rack.
- A commit leaves the other schedulers' protected and waiting machines as they were.
- Asked for a scheduler's waiting machines, the engine gives all of them and no others. That a snapshot prints them, and in which order, is only tested.
- A plan never evicts what it has placed, moved or restarted. Each machine ends up where the last accepted part that names it said.
- `follows from` points only to an earlier, rejected part of the same commit, and one that names a machine which the reason is about: the rival, the taken or missing machine, or one that stays on the host that's short of room. That the part would have helped is only tested, and so is every `spoiled by` line.

It's also proved of the command that any changes that the engine hands over for saving are written to the log, as one record, before the report is printed. That it hands over all of the script's changes is only tested.

The proofs take Stet's libraries on trust. That includes the log's writer, `wal.Writer`, which shrinking uses. It says which writes are safe on the disk, so `stet review` lists it as the opt-out `wal.Wal.implement`.

The proofs say nothing of a run that panics. Deciding whether a part fits is proved not to panic, if memory lasts. For the rest of a commit that's only tested, and a panic there would store nothing.

The rest is only tested:
- Generated plans from stale snapshots are compared with slow models. That checks which victims are chosen, which changes are listed, what a snapshot shows, and each rejection's reasons and blame. Generated renamings of racks have to leave that blame as it was.
- The command is killed, the power is cut and the disk fails at its file operations, and runs race each other. That checks that a script is stored whole or not at all, that the exit code says which, and that shrinking loses nothing.
- Other tests cover reading and running scripts, the wording of reports and refusals, reloading a store or an earlier release's, how far a store shrinks, and time and memory at large sizes.

## Fine points
**Each part is judged by itself.** So one part may evict a small machine, and the next a large one that would have made room for both. The small one goes on waiting. To evict less, put such placements in one group.

**A stray `#` refuses the script.** That's one outside a comment that doesn't start one, as in `apart=db#1` or `cpus=8# note`.

**A hidden space refuses the script** if it's outside a comment, and the message gives its code point. Hidden spaces come with pasted text. They are Unicode's white space beyond ASCII, such as the no-break space U+00A0, and also U+200B, U+2060 and U+FEFF. The script may begin with one U+FEFF.

**Other look-alikes aren't caught,** since names beyond ASCII are legal. So a Cyrillic `а`, or a zero-width joiner, makes a different name, rack or label.

### The store's files
The folder holds a checksummed write-ahead log, in `ledger.0` and `ledger.1`, which a checkpoint replaces as it grows. A script's changes are one record, which is synced before the report is printed. Changes are kept back to the oldest open snapshot, so abort a snapshot that won't be used.

A run that stores something also shrinks the store, if it's over about twice what's needed, plus 1 MB. So the run that aborts, commits or replaces a forgotten snapshot gives its space back, and later runs no longer load those changes. A large rewrite prints `journal:` lines on standard error. If a shrink fails or is cut short, the script stays stored, and the next run that stores something tries again. A failed shrink may leave a small file, `ledger.end`, which notes the log's length and does no harm.

### Stores from earlier releases
A store from before there were owners still opens. Its machines have no owner, even after a move, so anybody may move or remove them, and eviction deletes them.

A store may also have names with hidden spaces. A script can still call such a host, machine or scheduler by its name, but can't give one to anything new. Nor can it write such a rack or label, so to resize a host in such a rack, rename the rack on all of its hosts in one script.

An earlier release may refuse a store once it holds a machine with an owner, or a host has changed its rack.

## Limits and costs
Each run loads the whole fleet, waiting machines included, so put many commits in one script if it's large. Commit a large plan from a recent snapshot, since each shortage lists every machine that has arrived, and the whole report is held in memory.

| Job | Approximate cost |
|-|-|
| Loading 100,000 machines | 0.8 s and 200 MB |
| Loading a million machines | 10 s and 2 GB |
| 100,000 rejections on hosts of 500 machines, from a fresh snapshot | 10 to 20 s, and under 200 MB |
| The same, if all 500 came after the snapshot | 35 to 55 s and 5 to 10 GB, for a report of 2.5 to 5 GB |

A shortage, an eviction and a new rack each take time for every machine on the host. To explain shared racks, a commit goes back through their renamings since the snapshot, once for each pair of hosts. That takes about a second for a million such steps.

## The code
| In src/ | What it does |
|-|-|
| `model`, `fleet`, `waitlist` | Hold the state, and keep its rules on capacity and racks. |
| `admission` | Decides whether one part fits, and what it evicts. |
| `ledger`, `history` | Run commits and snapshots. |
| `blame`, `forgone`, `rack_past` | Explain a rejection. `forgone` remembers what rejected parts would have done, and `rack_past` traces when hosts and machines came to share a rack. |
| `store`, `footprint` | Keep the ledger on the disk, and estimate how much room it needs. |
| `grammar`, `script`, `old_names` | Read a script. `old_names` makes the exception for stored names with hidden spaces. |
| `session`, `report`, `main` | Run its statements, word the answers, and make up the command. |
| `rules` | Defines the terms that the claims use. |

A module's own tests are beside it. src/cases/ has whole scripts and their answers, in a file for each subject, and the scripts in test/ run the built command at large sizes and in real races. To check everything, run `stet prove --thorough` and then `stet test --thorough --scripts`. NOTES.md has the rules that must always hold, and the finer ones that this page leaves out.
