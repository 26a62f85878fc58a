// A lemma for the proofs about room.
part of admission

// Adding up some of a host's machines by name is the same as picking them out of the whole fleet.
proof fn needs_are_a_sum_over_the_fleet(
  fleet: Fleet,
  names: [Text],
  host: Str,
  resource: Resource,
) {
  require names.all_distinct(it => it)
  require every name in names { fleet.machines.get(name)?.host == host }
  claim fleet.needs(names, resource) == fleet.machines.entry_list().sum(entry => {
    if names.has(entry.key) { share(entry.value, host, resource) } else { 0 }
  })

  if names.last() is some(last) and fleet.machines.position(last) is some(at) {
    others = names[..names.size - 1]
    needs_are_a_sum_over_the_fleet(fleet, others, host, resource)
  }
}
