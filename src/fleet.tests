import ./model { Fate, Machine }
import ./samples { host }

fn runs(host: Str, memory: Int, cpus: Int, apart: List<Text> = []) -> Fate {
  :runs(Placement { host, machine: Machine { size: Resources { memory, cpus }, apart } })
}

// h1 and h2 share a rack. Machine a fills half of h1.
fn sample() -> Fleet {
  var fleet = Fleet.new()
  for (name, rack) in [("h1", "r1"), ("h2", "r1"), ("h3", "r2")] {
    fleet.set_host(name, host(rack, 8, 4))
  }

  fleet.apply(Map.of_pairs([("a", runs("h1", 4, 2, ["db"]))]))
  fleet
}

test "a host can be filled exactly" {
  var fleet = sample()
  fleet.apply(Map.of_pairs([("b", runs("h1", 4, 2))]))
  expect fleet.free("h1", :memory) == 0 and fleet.free("h1", :cpus) == 0
  expect fleet.machines_on("h1") == Set.of<Text>(["a", "b"])
}

test "a batch that would break a rule is refused" {
  var fleet = sample()
  fate = each(runs("h1", 5, 1), runs("h1", 1, 3), runs("h2", 1, 1, ["db"]), runs("h9", 1, 1))
  expect fleet.apply(Map.of_pairs([("b", fate)])) fails Unfit {}
}

test "two machines can trade places" {
  var fleet = sample()
  fleet.apply(Map.of_pairs([("b", runs("h3", 8, 4, ["db"]))]))
  fleet.apply(Map.of_pairs([("a", runs("h3", 4, 2, ["db"])), ("b", runs("h1", 8, 4, ["db"]))]))
  expect fleet.free("h1", :memory) == 0 and fleet.free("h3", :memory) == 4
  expect fleet.seats.get(Seat { rack: "r1", label: "db" }) == "b"
}

test "a machine that leaves frees its room and its seats" {
  var fleet = sample()
  fleet.apply(Map.of_pairs([("a", each(Fate.removed, Fate.evicted))]))
  expect fleet.free("h1", :memory) == 8 and fleet.free("h1", :cpus) == 4
  expect fleet.seats.is_empty() and fleet.machines_on("h1").is_empty()
}

test "a host can shrink to its load, but no further" {
  var fleet = sample()
  fleet.set_host("h1", host("r1", 4, 2))
  expect fleet.set_host("h1", each(host("r1", 3, 2), host("r1", 4, 1))) fails :below_load
}

test "a host takes its machines' seats to its new rack, and leaves its neighbors'" {
  var fleet = sample()
  fleet.apply(Map.of_pairs([("b", runs("h2", 1, 1, ["web"]))]))
  machines = copy fleet.machines
  rack = each("r2", "r9")
  fleet.set_host("h1", host(rack, 4, 2))
  expect fleet.hosts["h1"] == host(rack, 4, 2) and fleet.machines == machines
  expect fleet.seats
    == Map.of_pairs([(Seat { rack, label: "db" }, "a"), (Seat { rack: "r1", label: "web" }, "b")])
}

test "a host can't take a machine into its rival's rack, or shrink below its load on the way" {
  var fleet = sample()
  fleet.apply(Map.of_pairs([("b", runs("h3", 1, 1, ["web", "db"]))]))
  before = copy fleet
  expect fleet.set_host("h3", host("r1", 9, 9)) fails :shared_rack(Clash {
    machine: "b",
    rival: "a",
    seat: Seat { rack: "r1", label: "db" },
  })

  expect fleet.set_host("h1", host("r9", 3, 2)) fails :below_load
  expect fleet == before
}
