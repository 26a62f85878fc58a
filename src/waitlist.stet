// The evicted machines that wait for their owners to restart or remove them.
import ./model { Waiting }

pub type Waitlist {
  pub readonly by_name: Map<Text, Waiting> = Map(),

  // With this index, a scheduler's snapshot needs no look at the others' machines.
  by_owner: Map<Text, Set<Text>> = Map(),
}
  claim every _, waiting in @by_name { @by_owner.has(waiting.owner) }
  claim every owner, names in @by_owner {
    every name: Text { names.has(name) == (@by_name.get(name)?.owner == owner) }
  }

pub fn Waitlist.new() -> Waitlist { Waitlist {} }

pub fn Waitlist.has(self, name: Str) -> Bool { @by_name.has(name) }

pub fn Waitlist.get(self, name: Str) -> read Waiting? { @by_name.get(name) }

pub fn Waitlist.owned_by(self, owner: Str) -> Map<Text, Waiting> {
  claim every name: Text {
    result.get(name) == if @get(name)?.owner == owner { @get(name) } else { none }
  }

  names = @by_owner.get(owner) else return Map()
  var owned = Map<Text, Waiting>()
  for name in names { owned[name] = @by_name[name] }
  owned
}

pub fn Waitlist.add(edit self, name: Str, waiting: Waiting) {
  proved require not @has(name)
  claim @get(name) == waiting
  claim every other: Text { other == name or @get(other) == (old self).get(other) }

  @by_name[name] = waiting
  @by_owner.get_or_insert(waiting.owner, Set()).add(name)
}

// Takes a machine off the list, if it's there.
pub fn Waitlist.remove(edit self, name: Str) {
  claim not @has(name)
  claim every other: Text { other == name or @get(other) == (old self).get(other) }

  Waiting { owner, .. } = @by_name.swap_remove(name) else return
  @by_owner[owner].swap_remove(name)
  if @by_owner[owner].is_empty() { @by_owner.swap_remove(owner) }
}
