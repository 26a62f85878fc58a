// What the rejected parts of a commit would have done, which its later parts may have counted on.
import ./fleet { Fleet }
import ./model { Part }

// A part's place in its plan, from 0.
pub type PartIndex = Size

// The latest rejected part that would have had each of these effects on one machine.
pub data Effects {
  placed: PartIndex? = none,
  removed: PartIndex? = none,
  left_host: PartIndex? = none,  // It would have been removed, or moved to another host.
  left_rack: PartIndex? = none,  // The same for its rack.
  moved_to: Text? = none,        // the host that the latest move was to
}

pub spec fn Effects.has(self, at: Int) -> Bool {
  @placed == at or @removed == at or @left_host == at or @left_rack == at
}

pub type Forgone { by_machine: Map<Text, Effects> }

pub fn Forgone.new() -> Forgone { Forgone { by_machine: Map() } }

pub fn Forgone.effects_on(self, name: Str) -> Effects { @by_machine.get(name) else Effects {} }

// Whether that part is remembered for this machine.
pub spec fn Forgone.links(self, name: Str, at: Int) -> Bool { @effects_on(name).has(at) }

// A move is judged from where its machine is now. That stays right for as long as it's needed,
// since only an accepted part can put the machine anywhere else. A restart leaves no host.
pub fn Forgone.note_rejected(edit self, fleet: Fleet, at: PartIndex, part: Part) {
  claim every name: Text, other: Int {
    if @links(name, other) {
      (old self).links(name, other) or (other == at and part.proposals.has(name))
    }
  }

  for name, proposal in part.proposals {
    edit effects = @by_machine.get_or_insert(name, Effects {})
    match proposal {
      :place(_) => effects.placed = at
      :remove => effects = Effects { ..effects, removed: at, left_host: at, left_rack: at }
      :move(target) => if fleet.machines.get(name) is some(current) {
        effects.moved_to = target
        if target != current.host { effects.left_host = at }
        if fleet.hosts.get(target)?.rack != fleet.hosts[current.host].rack {
          effects.left_rack = at
        }
      }
    }
  }
}

// An accepted part overrides what earlier parts wanted for its machines.
pub fn Forgone.note_accepted(edit self, part: Part) {
  claim every name: Text, at: Int {
    if @links(name, at) { (old self).links(name, at) }
  }

  for name, _ in part.proposals { @by_machine.swap_remove(name) }
}
