import ./samples { Wishes, carried_out, fleet_with, host, is_legal, on, part_of }

fn part(proposals: [(Str, Proposal)]) -> Part {
  Part { proposals: Map.of(proposals, ((name, proposal)) => (Text(name), proposal)) }
}

fn obstacles(fleet: Fleet, proposals: [(Str, Proposal)]) -> List<Obstacle> {
  match decide(fleet, part(proposals)) {
    :accepted(_) => []
    :rejected(found) => found
  }
}

test "names have to make sense" {
  fleet = fleet_with([("a", on("h1", 1, 1))])
  expect obstacles(fleet, [("a", :place(on("h2", 1, 1)))]) == [:name_taken("a")]
  expect obstacles(fleet, [("b", each(Proposal.move("h1"), :remove))]) == [:no_machine("b")]
  expect obstacles(fleet, [("a", :move("h9")), ("b", :place(on("h8", 1, 1)))])
    == [:no_host("h9"), :no_host("h8")]
}

test "a group's needs add up" {
  fleet = fleet_with([("a", on("h1", 1, 1))])
  expect obstacles(fleet, [("b", :place(on("h1", 2, 1))), ("c", :place(on("h1", 2, 1)))]) == [
    :no_room(Shortage { host: "h1", resource: :memory, needed: 4, available: 3, blockers: ["a"] }),
  ]
}

test "needs that overflow an Int are just too large" {
  most = Int.max_value()
  var fleet = Fleet.new()
  fleet.set_host("h", host("r", most, most))
  expect obstacles(fleet, [("a", :place(on("h", most, most)))]).is_empty()
  expect obstacles(fleet, [("a", :place(on("h", most, 1))), ("b", :place(on("h", most, 1)))])
    is [:no_room(Shortage { resource: :memory, .. })]
}

test "a label keeps machines apart, within a group too" {
  fleet = fleet_with([("a", on("h1", 1, 1, apart: "db"))])
  expect obstacles(fleet, [("b", :place(on("h2", 1, 1, apart: "web db")))])
    == [:shared_rack(Clash { machine: "b", rival: "a", seat: Seat { rack: "r1", label: "db" } })]
  expect obstacles(fleet, [("a", :move("h3")), ("b", :place(on("h3", 1, 1, apart: "db")))])
    == [:shared_rack(Clash { machine: "b", rival: "a", seat: Seat { rack: "r2", label: "db" } })]
  expect obstacles(fleet, [("a", :move("h2"))]).is_empty()
}

test "a group can swap machines between full hosts" {
  fleet = fleet_with([("a", on("h1", 4, 4, apart: "db")), ("b", on("h3", 4, 4, apart: "db"))])
  expect obstacles(fleet, [("a", :move("h3")), ("b", :move("h1"))]).is_empty()
}

test "a part is accepted exactly when the state that it leaves is legal" (steps: List<Wishes>) {
  var fleet = fleet_with([])
  for wishes in steps {
    proposed = part_of(wishes)
    wanted = carried_out(fleet.machines, proposed)
    match decide(fleet, proposed) {
      :accepted(batch) => {
        fleet.apply(batch)
        expect fleet.machines == wanted and is_legal(fleet.hosts, fleet.machines)
      }
      :rejected(found) => {
        expect not found.is_empty()
        if wanted is some(machines) { expect not is_legal(fleet.hosts, machines) }
      }
    }
  }
}
