// Commits whole plans from stale snapshots, and checks what the report says under each reason.
import random
import ./ledger { Ledger }
import ./model { Inventory, Proposal }
import ./report
import ./samples { HostName, carried_out, draw_plan, evictable, host }

const nothing_to_blame = "no change since the snapshot is to blame"
const races_per_seed = 30

// The scheduler "me" has a snapshot of `seen`, which others have since changed into `current`.
data Race { seen: Ledger, current: Ledger }

fn draw_race(edit rng: random.Rng) -> Race {
  var ledger = Ledger.new()
  for name in HostName.all { ledger.set_host(name.name, host(name.rack, 4, 4)) }
  _ = ledger.take_snapshot("other")
  _ = ledger.commit("other", draw_plan(edit rng, 20))
  _ = ledger.take_snapshot("me")
  seen = copy ledger

  for _ in 0..2 {
    _ = ledger.take_snapshot("other")
    _ = ledger.commit("other", draw_plan(edit rng, 3))
    name = HostName.all[rng.below(3)]
    ledger.set_host(name.name, host(name.rack, 2 + rng.below(4), 4)) catch :below_load {}
  }

  Race { seen, current: ledger }
}

// The fleet that committing these parts would leave.
fn after(take ledger: Ledger, parts: [Part]) -> Inventory {
  _ = ledger.commit("me", parts)
  ledger.inventory()
}

// What a report says of one part. Each reason has the lines that are indented under it.
data Answer { is_accepted: Bool, wording: Text, reasons: List<List<Text>> = [] }

fn read_report(text: Str) -> List<Answer> {
  var answers = List<Answer>()
  for line in text.lines()[1..] {
    if line.strip_prefix("  accepted ") is some(wording) {
      answers.push(Answer { is_accepted: true, wording })
    } else if line.strip_prefix("  rejected ") is some(wording) {
      answers.push(Answer { is_accepted: false, wording })
    } else {
      edit reasons = answers[answers.size - 1].reasons
      match line.strip_prefix("      ") {
        some(cause) => reasons[reasons.size - 1].push(cause)
        none => reasons.push([])
      }
    }
  }

  answers
}

// Draws a plan whose parts would all be accepted if nothing had changed. It leaves out what
// isn't traced: counting on an eviction, and moving a machine that the plan has replaced.
fn draw_good_plan(edit rng: random.Rng, seen: Ledger) -> List<Part> {
  var plan = List<Part>(), removed = Set<Text>()
  for part in draw_plan(edit rng, 24) {
    var ledger = copy seen
    outcomes = ledger.commit("me", plan + [Part { ..part, may_evict: false }])
    if outcomes[plan.size] is :rejected(_) { continue }
    if part.proposals.any((name, proposal) => proposal is :move(_) and removed.has(name)) {
      continue
    }

    for name, proposal in part.proposals {
      if proposal is :remove { removed.add(name) }
    }

    plan.push(part)
  }

  plan
}

test "a plan that fits its snapshot is never told that nothing is to blame" (seed: Int) {
  var rng = random.new(seed)
  for _ in 0..races_per_seed {
    var race = draw_race(edit rng)
    plan = draw_good_plan(edit rng, race.seen)
    text = report.commit("me", plan, race.current.commit("me", plan))
    expect not text.contains(nothing_to_blame)
  }
}

// A slow model of which parts a reason follows from. It's about the last part of `plan`, which met
// the fleet as it is in `now`.
data Model { plan: [Part], answers: [Answer], seen: Inventory, now: Inventory }

// Looks back for a rejected part with such a proposal, until an accepted one names the machine.
fn Model.latest(self, name: Str, would_help: fn(Proposal) -> Bool) -> List<Int> {
  for at in reverse 0..@plan.size - 1 {
    proposal = @plan[at].proposals.get(name) else continue
    if @answers[at].is_accepted { return [] }
    if would_help(proposal) { return [at] }
  }

  []
}

fn Model.judged(self) -> read Part { @plan[@plan.size - 1] }

// Returns none if the shortage would be there anyway.
fn Model.shortage_parts(self, short: Shortage) -> List<Int>? {
  var spared = Set<Text>()
  for at in 0..@plan.size - 1 {
    if @answers[at].is_accepted { spared.extend(@plan[at].proposals.keys()) }
  }

  wanted = carried_out(@now.machines, @judged()) else panic("the part's names make sense")
  victims = evictable(wanted, @judged(), spared)

  var parts = Set<Int>(), load = 0
  for name, placed in wanted {
    taken = placed.machine.size.of(short.resource)
    if placed.host != short.host or taken == 0 or victims.has(name) { continue }

    found = @latest(name, proposal => {
      proposal is :remove or (proposal is :move(target) and target != short.host)
    })

    has_arrived = @seen.machines.get(name) != placed
    if @judged().proposals.has(name) or (found.is_empty() and not has_arrived) {
      load += taken
    } else {
      parts.extend(found)
    }
  }

  capacity = max(
    @seen.hosts[short.host].capacity.of(short.resource),
    @now.hosts[short.host].capacity.of(short.resource),
  )
  if load <= capacity { parts.keys().sorted() } else { none }
}

// Returns the parts that the reason lists, or none if it may list no change either.
fn Model.parts(self, obstacle: Obstacle) -> List<Int>? {
  match obstacle {
    :no_room(short) => @shortage_parts(short)
    :shared_rack(clash) => {
      if @judged().proposals.has(clash.rival) { return none }
      @latest(clash.rival, proposal => {
        proposal is :remove
          or (proposal is :move(target) and @now.hosts.get(target)?.rack != clash.seat.rack)
      })
    }
    :name_taken(name) => @latest(name, proposal => proposal is :remove)
    :no_machine(name) => @latest(name, proposal => proposal is :place(_))
    :machine_changed(_) => List<Int>()
    :no_host(_) => none
  }
}

fn Model.check_reason(self, obstacle: Obstacle, lines: [Text]) {
  parts = @parts(obstacle) else {
    expect lines == [nothing_to_blame]
    return
  }

  changes = lines.filter(line => line.starts_with("spoiled by "))
  causes = changes + parts.map(at => "follows from rejected part {at + 1}: {@answers[at].wording}")
  if causes.is_empty() { expect lines == [nothing_to_blame] } else { expect lines == causes }

  // A shortage that would vanish has a cause, and each machine that has arrived is among them.
  if obstacle is :no_room(short) {
    expect not causes.is_empty()
    for name in short.blockers {
      placed = @now.machines[name]
      is_blamed = placed.machine.size.of(short.resource) > 0 and @seen.machines.get(name) != placed
      expect changes.any(line => line.words().has(name)) == is_blamed
    }
  }
}

test "each reason lists the rejected parts that it follows from, and no others" (seed: Int) {
  var rng = random.new(seed)
  for _ in 0..races_per_seed {
    race = draw_race(edit rng)
    plan = draw_plan(edit rng, 16)
    var ledger = copy race.current
    outcomes = ledger.commit("me", plan)
    answers = read_report(report.commit("me", plan, outcomes))
    for at, outcome in outcomes {
      :rejected(rejections) = outcome else continue
      now = after(race.current, plan[..at])
      model = Model { plan: plan[..at + 1], answers, seen: race.seen.inventory(), now }
      for i, rejection in rejections {
        model.check_reason(rejection.obstacle, answers[at].reasons[i])
      }
    }
  }
}
