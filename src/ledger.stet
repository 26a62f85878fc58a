// The engine's state in memory: the fleet, the schedulers' snapshots, and the changes since those.
part ledger/lemmas

import ./admission { Obstacle, is_displaced }
import ./blame { Blame, Hindsight }
import ./fleet { Fleet, committed, incoming, staying }
import ./forgone { Forgone }
import ./history { Change, Entry, History, HostChange, MachineChange }
import ./model { Batch, Eviction, Fate, Host, Inventory, Part, Resource, Version, Waiting }
import ./rack_past { Meetings, RackPast }
import ./rules {
  Course, Stage, fits, is_applied, is_fair_step, is_named, is_stale, is_kept, is_unchanged,
  keeps_its_word, loses_nothing, makes_sense, respects_owners, spares_bystanders,
}

// What became of one part of a plan.
pub type Outcome = accepted(List<Entry>) | rejected(List<Rejection>)

// One reason for rejecting a part, and what brought it about.
pub data Rejection { obstacle: Obstacle, blame: Blame }

pub data NoSnapshot { scheduler: Text }

// Every change to a ledger is one of these. They hold what was decided and not what was asked, so
// they replay to the same state even if a later release would decide differently.
pub type Event =
  | host_set(name: Text, host: Host)
  | snapshot_taken(scheduler: Text)
  | snapshot_dropped(scheduler: Text)
  | part_accepted(scheduler: Text, batch: Batch)

// All that's needed to rebuild a ledger.
pub data Checkpoint { inventory: Inventory, changes: List<Change>, snapshots: Map<Text, Version> }

// A checkpoint's snapshots and changes don't agree with its version.
pub data Inconsistent {}

pub type Ledger {
  pub readonly fleet: Fleet,
  pub readonly history: History,  // It reaches back to the oldest snapshot.
  pub readonly snapshots: Map<Text, Version>,
  unsaved: List<Event> = [],
}
  claim every _, snapshot in @snapshots { snapshot <= @history.version }

// A commit that's under way.
data Transaction {
  scheduler: Text,
  snapshot: Version,
  start: Version,  // The changes after this one are the transaction's own.

  // The plan's machines that other commits have changed. They're found before any part is tried,
  // since an eviction of one would hide that change behind a later one.
  changed: Set<Text>,

  // The machines of its accepted parts. Evicting one would leave a group half placed.
  spared: Set<Text> = Set(),
  forgone: Forgone = Forgone.new(),
  meetings: Meetings = Meetings.new(),  // This is a cache, which only blame uses.
}

pub fn Ledger.new() -> Ledger {
  Ledger { fleet: Fleet.new(), history: History.new(0), snapshots: Map() }
}

// Whether a machine has changed since the scheduler's snapshot.
pub spec fn Ledger.has_changed(self, scheduler: Str, machine: Str) -> Bool {
  @snapshots.get(scheduler) is some(snapshot) and @history.last_change(:machine(machine)) > snapshot
}

// Adds a host, or gives one a new rack or capacity.
pub fn Ledger.set_host(edit self, name: Str, host: Host) {
  claim if succeeds { @fleet.hosts.get(name) == host } else { identical(self, old self) }
  claim succeeds == (old @fleet).could_set(name, host)
  claim every other: Text {
    other == name or @fleet.hosts.get(other) == (old @fleet).hosts.get(other)
  }

  // A change to a host is never a change to a machine.
  claim identical(@fleet.machines, (old @fleet).machines)
  claim identical(@fleet.waiting, (old @fleet).waiting)
  claim every scheduler: Text, machine: Text {
    @has_changed(scheduler, machine) == (old self).has_changed(scheduler, machine)
  }

  if @fleet.hosts.get(name) == host { return }
  @apply_host(name, host)
  @unsaved.push(:host_set(name, host))
}

// Gives the scheduler a snapshot of the fleet as it is now, in place of any that it had.
pub fn Ledger.take_snapshot(edit self, scheduler: Str) -> Version {
  claim identical(@fleet, old @fleet) and @snapshots.has(scheduler)
  claim every other: Text, machine: Text {
    @has_changed(other, machine) == (other != scheduler and (old self).has_changed(other, machine))
  }

  @apply_snapshot(scheduler)
  @unsaved.push(:snapshot_taken(scheduler))
  @history.version
}

pub fn Ledger.drop_snapshot(edit self, scheduler: Str) {
  claim identical(@fleet, old @fleet) and not @snapshots.has(scheduler)
  claim succeeds == (old @snapshots).has(scheduler)
  claim every other: Text, machine: Text {
    @has_changed(other, machine) == (other != scheduler and (old self).has_changed(other, machine))
  }

  @apply_drop(scheduler)
  @unsaved.push(:snapshot_dropped(scheduler))
}

// The fleet as it is now.
pub fn Ledger.inventory(self) -> Inventory {
  Inventory {
    version: @history.version,
    hosts: @fleet.hosts,
    machines: @fleet.machines,
    waiting: @fleet.waiting.by_name,
  }
}

// The fleet as it was when the scheduler took its snapshot.
pub fn Ledger.view(self, scheduler: Str) -> Inventory {
  snapshot = @snapshots.get(scheduler) else fail NoSnapshot { scheduler }
  var inventory = @inventory()
  @history.rewind(edit inventory, snapshot)
  inventory
}

// Tries each part in turn, and returns an outcome for each. This uses up the scheduler's snapshot,
// so a commit that's sent twice isn't made twice.
pub fn Ledger.commit(edit self, scheduler: Str, plan: [Part]) -> List<Outcome> {
  claim if (old @snapshots).has(scheduler) {
    succeeds and result.size == plan.size and not @snapshots.has(scheduler)
  } else {
    fails and identical(self, old self)
  }

  // Each part is judged by the rules, on the fleet that the parts before it left. A reason points
  // only to earlier, rejected parts that name a machine which the reason is about.
  claim if succeeds {
    any course: Course {
      course.is_fair(old self, scheduler, plan, result)
        and identical(course.stages[plan.size].fleet, @fleet)
        and points_back(course, plan, result)
    }
  }

  // So a plan never evicts what it has placed, and nobody loses a protected machine to it.
  claim if succeeds { keeps_its_word(scheduler, plan, result, @fleet) }
  claim if succeeds { spares_bystanders(plan, result, old @fleet, @fleet) }

  // Nobody loses a machine by its eviction, or has a waiting or protected one touched by another.
  claim if succeeds { loses_nothing(plan, result, old @fleet, @fleet) }
  claim if succeeds { respects_owners(scheduler, old @fleet, @fleet) }

  // The other schedulers' snapshots stay, and go stale for each machine that it changed, and
  // for no other unless an accepted part named it.
  claim every other: Text {
    other == scheduler or @snapshots.get(other) == (old @snapshots).get(other)
  }

  claim if succeeds {
    every other, _ in @snapshots {
      every name: Text {
        if (old self).has_changed(other, name) or not is_unchanged(old @fleet, @fleet, name) {
          @has_changed(other, name)
        } else {
          not @has_changed(other, name) or is_named(plan, result, 0, name)
        }
      }
    }
  }

  snapshot = @snapshots.get(scheduler) else fail NoSnapshot { scheduler }
  changed = changed_machines(@history, snapshot, plan)
  var transaction = Transaction { scheduler, snapshot, start: @history.version, changed }
  var outcomes = List<Outcome>()
  spec first_changed = transaction.changed
  spec var course = Course { stages: [transaction.stage(@fleet)] }
  for at, part in plan {
    invariant course.is_fair(old self, scheduler, plan, outcomes)
    invariant identical(course.stages[outcomes.size], transaction.stage(@fleet))
    invariant identical(@snapshots, old @snapshots)
    invariant transaction.scheduler == scheduler and identical(transaction.changed, first_changed)
    invariant transaction.snapshot == snapshot and transaction.start == (old @history).version
    invariant transaction.accounts_for(old self, self)
    invariant every name: Text {
      transaction.spared.has(name) == is_named(plan, outcomes, 0, name)
    }

    invariant keeps_its_word(scheduler, plan, outcomes, @fleet)
    invariant spares_bystanders(plan, outcomes, old @fleet, @fleet)
    invariant loses_nothing(plan, outcomes, old @fleet, @fleet)
    invariant respects_owners(scheduler, old @fleet, @fleet)
    invariant outcomes.size == at and points_back(course, plan, outcomes)
    invariant every name: Text, earlier: Int {
      if transaction.forgone.links(name, earlier) {
        0 <= earlier < at
          and outcomes[earlier] is :rejected(_)
          and plan[earlier].proposals.has(name)
      }
    }

    spec before = transaction.stage(@fleet)
    prove if fits(@fleet, scheduler, part, transaction.spared) {
      is_overtaken(self, transaction, part)
        == is_stale(old self, scheduler, part, transaction.spared)
    }

    outcome = @commit_part(edit transaction, part)
    prove is_fair_step(old self, scheduler, part, outcome, before, transaction.stage(@fleet))
    if outcome is :accepted(_) {
      proof part_respects_owners(scheduler, part, before, transaction.stage(@fleet))
    }

    spec course = Course { stages: course.stages + [transaction.stage(@fleet)] }
    match outcome {
      :accepted(_) => transaction.forgone.note_accepted(part)
      :rejected(_) => transaction.forgone.note_rejected(@fleet, at, part)
    }

    outcomes.push(outcome)
  }

  @drop_snapshot(scheduler)
  outcomes
}

spec fn points_back(course: Course, plan: [Part], outcomes: [Outcome]) -> Bool {
  outcomes.size <= plan.size
    and outcomes.size < course.stages.size
    and every at in 0..outcomes.size {
      if outcomes[at] is :rejected(rejections) {
        every rejection in rejections {
          every earlier in rejection.blame.follows_from {
            earlier < at and outcomes[earlier] is :rejected(_) and any name: Text {
              rejection.obstacle.concerns(course.stages[at], plan[at], name)
                and plan[earlier].proposals.has(name)
            }
          }
        }
      }
    }
}

fn Ledger.commit_part(edit self, edit transaction: Transaction, part: Part) -> Outcome {
  // A part is accepted exactly if it fits now, whatever has happened to its hosts, unless another
  // commit has changed a machine that it moves or removes.
  claim (result is :accepted(_))
    == (fits(old @fleet, transaction.scheduler, part, old transaction.spared)
      and not is_overtaken(old self, old transaction, part))

  claim if result is :accepted(_) {
    is_applied(
      transaction.scheduler,
      part,
      (old transaction).stage(old @fleet),
      transaction.stage(@fleet),
    )
  } else {
    identical(self, old self) and identical(transaction.spared, old transaction.spared)
  }

  claim identical(@snapshots, old @snapshots)
  claim identical(transaction, Transaction {
    ..old transaction,
    spared: transaction.spared,
    meetings: transaction.meetings,
  })

  claim notes_changes(old self, self)

  // A reason follows only from parts that are remembered for a machine which it's about.
  claim if result is :rejected(rejections) {
    every rejection in rejections {
      every at in rejection.blame.follows_from {
        any name: Text {
          rejection.obstacle.concerns(transaction.stage(@fleet), part, name)
            and transaction.forgone.links(name, at)
        }
      }
    }
  }

  stale = @stale_proposals(transaction, part)
  if not stale.is_empty() { return @rejected(edit transaction, part, stale) }

  match admission.decide(@fleet, transaction.scheduler, part, transaction.spared) {
    :rejected(obstacles) => @rejected(edit transaction, part, obstacles)
    :accepted(batch) => {
      start = @history.version
      @apply_batch(transaction.scheduler, batch) catch _ {
        prove false  // An accepted batch always fits.
        panic("an accepted batch fits")
      }

      proof victims_cannot_return(old @fleet, batch, @fleet)
      @unsaved.push(:part_accepted(transaction.scheduler, batch))
      for name, _ in part.proposals {
        invariant every other: Text {
          transaction.spared.has(other)
            == ((old transaction.spared).has(other)
              or (part.proposals.has(other) and not _rest.has(other)))
        }

        transaction.spared.add(name)
      }

      :accepted(@history.since(start))
    }
  }
}

fn Ledger.rejected(
  self,
  edit transaction: Transaction,
  part: Part,
  obstacles: [Obstacle],
) -> Outcome {
  // RackPast adds to the meetings, so it owns them until the reasons are explained.
  meetings = replace(edit transaction.meetings, Meetings.new())
  var hindsight = Hindsight {
    fleet: @fleet,
    history: @history,
    snapshot: transaction.snapshot,
    spared: transaction.spared,
    forgone: transaction.forgone,
    racks: RackPast { fleet: @fleet, history: @history, snapshot: transaction.snapshot, meetings },
  }

  rejections =
    obstacles.map(obstacle => Rejection { obstacle, blame: hindsight.blame(part, obstacle) })
  transaction.meetings = take hindsight.racks.meetings
  :rejected(rejections)
}

// The machines that a plan moves or removes, and that have changed since the snapshot.
fn changed_machines(history: History, snapshot: Version, plan: [Part]) -> Set<Text> {
  claim every name in result { history.last_change(:machine(name)) > snapshot }
  claim every part in plan {
    every name, proposal in part.proposals {
      if proposal is not :place(_) and history.last_change(:machine(name)) > snapshot {
        result.has(name)
      }
    }
  }

  var changed = Set<Text>()
  for part in plan {
    for name, proposal in part.proposals {
      if proposal is not :place(_) and history.last_change(:machine(name)) > snapshot {
        changed.add(name)
      }
    }
  }

  changed
}

// Finds the moves and removals of machines that another commit has changed since the snapshot.
// By now, such a name may even belong to a different machine.
fn Ledger.stale_proposals(self, transaction: Transaction, part: Part) -> List<Obstacle> {
  claim result.is_empty() == not is_overtaken(self, transaction, part)

  part.proposals.filter_map((name, proposal) => {
    if proposal is :place(_) or not transaction.changed.has(name) or transaction.spared.has(name) {
      return none
    }

    // One that this commit's eviction has deleted is just missing.
    if not @fleet.has_machine(name) and @history.last_change(:machine(name)) > transaction.start {
      return none
    }

    Obstacle.machine_changed(name)
  })
}

// Hands over the events since the last call, for the store to save.
pub fn Ledger.take_unsaved(edit self) -> List<Event> {
  claim identical(result, old @unsaved) and @unsaved.is_empty()

  replace(edit @unsaved, [])
}

// Repeats a saved event. If that fails, the ledger has to be discarded.
pub fn Ledger.replay(edit self, event: Event) {
  match event {
    :host_set(name, host) => @apply_host(name, host)
    :snapshot_taken(scheduler) => @apply_snapshot(scheduler)
    :snapshot_dropped(scheduler) => @apply_drop(scheduler)
    :part_accepted(scheduler, batch) => @apply_batch(scheduler, batch)
  }
}

pub fn Ledger.checkpoint(self) -> Checkpoint {
  changes = @history.since(@history.oldest()).map(entry => entry.change.value)
  Checkpoint { inventory: @inventory(), changes, snapshots: @snapshots }
}

pub fn Ledger.restore(take checkpoint: Checkpoint) -> Ledger {
  Checkpoint { inventory, changes, snapshots } = take checkpoint
  oldest = Version.of(inventory.version - changes.size) else fail Inconsistent {}
  if snapshots.any((_, version) => not oldest <= version <= inventory.version) {
    fail Inconsistent {}
  }

  var fleet = Fleet.new(), history = History.new(oldest)
  for name, host in inventory.hosts { fleet.set_host(name, host) }
  for name, placement in inventory.machines { fleet.settle(name, placement) }
  for name, waiting in inventory.waiting { fleet.keep_waiting(name, waiting) }
  for change in take changes { history.add(change) }
  Ledger { fleet, history, snapshots }
}

fn Ledger.apply_host(edit self, name: Str, host: Host) {
  before = copy @fleet.hosts.get(name)
  @fleet.set_host(name, host)
  @history.add(:host(HostChange { name, before, after: host }))
  @trim_history()
}

fn Ledger.apply_snapshot(edit self, scheduler: Str) {
  @snapshots[scheduler] = @history.version
  @trim_history()
}

fn Ledger.apply_drop(edit self, scheduler: Str) {
  _ = @snapshots.swap_remove(scheduler) else fail NoSnapshot { scheduler }
  @trim_history()
}

fn Ledger.apply_batch(edit self, scheduler: Str, batch: Batch) {
  claim if succeeds { notes_changes(old self, self) }
  claim if succeeds {
    every name: Text {
      if not batch.has(name) {
        @fleet.waiting.get(name) == (old @fleet).waiting.get(name)
      } else if batch[name] is :evicted and (old @fleet).machines.get(name) is some(victim) {
        is_kept(scheduler, victim, @fleet.waiting.get(name))
      } else {
        not @fleet.waiting.has(name)
      }
    }
  }

  var victims = Map<Text, Waiting>()
  for name, fate in batch {
    invariant @history.version >= (old @history).version
    invariant every other: Text {
      if batch.get(other) is some(done)
          and not _rest.has(other)
          and (@fleet.machines.get(other) != done.placement() or @fleet.waiting.has(other)) {
        @history.last_change(:machine(other)) > (old @history).version
      } else {
        @history.last_change(:machine(other)) == (old @history).last_change(:machine(other))
      }
    }

    invariant every other: Text {
      if batch.get(other) == Fate.evicted
          and not _rest.has(other)
          and @fleet.machines.get(other) is some(victim) {
        is_kept(scheduler, victim, victims.get(other))
      } else {
        not victims.has(other)
      }
    }

    before = copy @fleet.machines.get(name)
    waited = @fleet.waiting.get(name).map(waiting => Frozen.of(copy waiting))

    // A move to the machine's own host is no change, and shouldn't spoil anyone's plan.
    if before != fate.placement() or waited is not none {
      @history.add(:machine(MachineChange { name, scheduler, before, fate, waited }))
    }

    if fate is :evicted and before is some(placed) and placed.owner is some(owner) {
      eviction = Eviction { version: @history.version, scheduler, host: placed.host }
      victims[name] = Waiting { machine: placed.machine, owner, eviction }
    }
  }

  @fleet.apply(batch)
  spec applied = @fleet
  for name, waiting in victims {
    invariant identical(@fleet.hosts, applied.hosts)
      and identical(@fleet.machines, applied.machines)
    invariant every other: Text {
      @fleet.waiting.get(other)
        == if victims.has(other) and not _rest.has(other) {
          victims.get(other)
        } else {
          applied.waiting.get(other)
        }
    }

    @fleet.keep_waiting(name, waiting)
  }
}

fn Ledger.trim_history(edit self) {
  claim every scheduler: Text, machine: Text {
    @has_changed(scheduler, machine) == (old self).has_changed(scheduler, machine)
  }

  @history.forget_through(@snapshots.values().min() else @history.version)
}
