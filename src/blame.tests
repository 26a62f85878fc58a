// Commits whole plans from stale snapshots, and checks what the report says under each reason.
import random
import ./blame/answers { read_report }
import ./blame/races { changes_in, draw_good_plan, draw_race, draw_rack_race, rename_a_rack }
import ./blame/slow_model { Model }
import ./ledger { Ledger, Rejection }
import ./model { Host, Inventory }
import ./report
import ./samples { draw_plan, host, nothing_to_blame, on }

const races_per_seed = 30

// The fleet that committing these parts would leave.
fn after(take ledger: Ledger, parts: [Part]) -> Inventory {
  _ = ledger.commit("me", parts)
  ledger.inventory()
}

fn all_accepted(take ledger: Ledger, plan: [Part]) -> Bool {
  ledger.commit("me", plan).all(outcome => outcome is :accepted(_))
}

// What each reason of each part lists.
fn blames(take ledger: Ledger, plan: [Part]) -> List<List<Blame>> {
  ledger.commit("me", plan).map(outcome => {
    :rejected(rejections) = outcome else return []
    rejections.map(rejection => rejection.blame)
  })
}

// Makes the changes to machines. In place of each change to a host, it adds one that nothing uses,
// which keeps the versions in step.
fn leaving_hosts_alone(take ledger: Ledger, changes: [Entry]) -> Ledger {
  for entry in changes {
    ledger.replay(match entry.change {
      :host(_) => :host_set("unused-{entry.version}", host("unused", 0, 0))
      :machine(made) => :part_accepted(made.scheduler, Map.of_pairs([(made.name, made.fate)]))
    })
  }

  ledger
}

// Commits a drawn plan, checks every reason in its report, and returns those.
fn check_race(edit rng: random.Rng, is_about_racks: Bool = false) -> List<Rejection> {
  race = if is_about_racks { draw_rack_race(edit rng) } else { draw_race(edit rng) }
  plan = draw_plan(edit rng, 16)
  var ledger = copy race.current, checked = List<Rejection>()
  outcomes = ledger.commit("me", plan)
  answers = read_report(report.commit("me", plan, outcomes))
  for at, outcome in outcomes {
    :rejected(rejections) = outcome else continue
    now = after(race.current, plan[..at])
    changes = race.changes + changes_in(outcomes[..at])
    model = Model { plan: plan[..at + 1], answers, seen: race.seen.inventory(), now, changes }
    model.check_obstacles(rejections.map(rejection => rejection.obstacle))
    for i, rejection in rejections { model.check_reason(rejection, answers[at].reasons[i]) }
    checked.extend(rejections)
  }

  checked
}

test "a plan that fits its snapshot is never told that nothing is to blame" (seed: Int) {
  var rng = random.new(seed)
  is_about_racks = each(false, true)
  for _ in 0..races_per_seed {
    var race = if is_about_racks { draw_rack_race(edit rng) } else { draw_race(edit rng) }
    plan = draw_good_plan(edit rng, race.seen)
    text = report.commit("me", plan, race.current.commit("me", plan))
    expect not text.contains(nothing_to_blame)
  }
}

// This knows nothing of the reasons. It spoils the first of two good parts, and sees what that does
// to the second.
test "a part that fails only because an earlier one did is pointed to it" (seed: Int) {
  var rng = random.new(seed)
  for _ in 0..races_per_seed {
    race = draw_race(edit rng)
    for _ in 0..20 {
      var plan = draw_plan(edit rng, 2)
      plan[0].may_evict = false  // Evictions aren't traced.
      if not all_accepted(race.current, plan) { continue }

      plan[0].proposals["stray"] = :place(on("nowhere", 0, 0))
      var ledger = copy race.current
      [:rejected(_), :rejected(rejections)] = ledger.commit("me", plan) else continue
      expect rejections.all(rejection => rejection.blame.follows_from == [0])
    }
  }
}

// This knows nothing of the rules for blame.
test "giving every rack another name changes no verdict and no blame" (seed: Int) {
  var rng = random.new(seed)
  for _ in 0..races_per_seed {
    race = draw_race(edit rng, changes_racks: false)
    var renamed = copy race.current, control = copy race.current
    for name, known in race.current.fleet.hosts {
      renamed.set_host(name, Host { ..known, rack: "new-{known.rack}" })
      control.set_host("unused-{name}", known)  // This keeps the versions in step.
    }

    plan = draw_plan(edit rng, 16)
    expect blames(renamed, plan) == blames(control, plan)
  }
}

test "whatever spoiled a plan, renaming or renumbering racks afterward changes no blame" (
  seed: Int,
) {
  var rng = random.new(seed)
  for round in 0..races_per_seed {
    race = if round % 3 == 0 { draw_race(edit rng) } else { draw_rack_race(edit rng) }
    var renamed = copy race.current, renamings = List<Entry>()
    for _ in 0..1 + rng.below(4) { rename_a_rack(edit rng, edit renamed, edit renamings) }
    plan = draw_plan(edit rng, 16)
    expect blames(renamed, plan) == blames(leaving_hosts_alone(race.current, renamings), plan)
  }
}

test "if racks are only renamed, before or after a rival's moves, that changes no blame" (
  seed: Int,
) {
  var rng = random.new(seed)
  for _ in 0..races_per_seed {
    race = draw_rack_race(edit rng, regroups: false)
    plan = draw_plan(edit rng, 16)
    expect blames(race.current, plan) == blames(leaving_hosts_alone(race.seen, race.changes), plan)
  }
}

test "the reasons are right, and list the changes and parts that caused them, and no others" (
  seed: Int,
) {
  var rng = random.new(seed)
  for _ in 0..races_per_seed { _ = check_race(edit rng) }
}

test "the reasons and their causes are right where hosts often change racks, and racks their names" (
  seed: Int,
) {
  var rng = random.new(seed)
  for _ in 0..races_per_seed { _ = check_race(edit rng, is_about_racks: true) }
}

// Without this, the tests above could pass and never meet some kind of cause.
test "the drawn races have every kind of reason, with every kind of cause that it can have" {
  var rng = random.new(1), met = Set<Text>()
  for _ in 0..300 {
    for Rejection { obstacle, blame } in check_race(edit rng) {
      reason = match obstacle {
        :no_room(short) => short.resource.name
        :shared_rack(_) => "rack"
        :name_taken(_) => "taken"
        :no_machine(_) => "missing"
        :not_owner(_, _) => "owner"
        :machine_changed(_) => "changed"
        :no_host(_) => "host"
      }

      if blame == Blame {} { met.add("{reason}: nothing") }
      if not blame.follows_from.is_empty() { met.add("{reason}: part") }
      for entry in blame.spoilers {
        met.add(if entry.change is :host(_) { "{reason}: host" } else { "{reason}: machine" })
      }
    }
  }

  var expected = Set.of<Text>([
    "changed: machine", "changed: part", "host: nothing", "memory: host", "cpus: host",
  ])
  expected.extend(["owner: nothing", "owner: machine", "rack: host"])
  for reason in ["memory", "cpus", "rack", "taken", "missing"] {
    for cause in ["nothing", "part", "machine"] { expected.add("{reason}: {cause}") }
  }

  expect met == expected
}
