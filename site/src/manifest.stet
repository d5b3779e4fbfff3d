// What is on the truck, where each machine belongs, and what it depends on.
import json { Json }
import unicode
import ./tags

// A machine's position in its manifest.
pub type MachineId = Size

pub type CartSize = Int where 1 <= it, "A cart holds at least one machine."

// A need is met while any one of these choices is inside. An ordinary need has just one.
pub type Need = List<MachineId>

pub data Machine {
  tag: Text,
  name: Text,
  rack: Text,
  slot: Text,
  needs: List<Need> = [],
  services: List<Text> = [],
}

pub Machine is Json {
  version = 2

  fn upgrade(take old: MachineV1) -> Machine {
    MachineV1 { tag, name, rack, slot, needs, services } = take old
    Machine { tag, name, rack, slot, needs: needs.map(only => [only]), services }
  }
}

// A machine as it was saved before a need could have choices.
data MachineV1 {
  tag: Text,
  name: Text,
  rack: Text,
  slot: Text,
  needs: List<MachineId> = [],
  services: List<Text> = [],
}

pub MachineV1 is Json

pub type Manifest { pub readonly machines: List<Machine>, pub readonly cart_size: CartSize }
  // Each machine comes after all of its choices, so no machines wait for each other in a circle.
  claim every id in 0..@machines.size {
    every need in @machines[id].needs {
      not need.is_empty() and every choice in need { choice < id }
    }
  }
  // If two machines shared a tag, neither could be checked in, and a correction could mix them up.
  claim tags_are_distinct(@machines)

pub Manifest is Json

// Returns none unless each need has a choice, and each machine comes after all of its choices and
// has a tag of its own.
pub fn Manifest.from_ordered(machines: List<Machine>, cart_size: CartSize) -> Manifest? {
  claim if result is some(manifest) {
    manifest.machines == machines and manifest.cart_size == cart_size
  }

  for id, machine in machines {
    if machine.needs.any(need => need.is_empty() or need.any(choice => choice >= id)) {
      return none
    }
  }

  if not tags_are_distinct(machines) { return none }
  Manifest { machines, cart_size }
}

pub fn Manifest.ids(self) -> List<MachineId> { List.filled_by(@machines.size, id => id) }

pub spec fn Machine.has_tag_of(self, other: Machine) -> Bool {
  tags.plain(@tag) == tags.plain(other.tag)
}

// This runs whenever a saved move is read, so it doesn't compare every pair.
pub fn tags_are_distinct(machines: [Machine]) -> Bool {
  claim result == every id, machine in machines {
    every other_id, other in machines { id == other_id or not machine.has_tag_of(other) }
  }

  var seen = Set<Text>()
  for id, machine in machines {
    invariant every known: Text {
      seen.has(known) == any earlier in 0..id { tags.plain(machines[earlier].tag) == known }
    }

    tag = tags.plain(machine.tag)
    if seen.has(tag) { return false }
    seen.add(tag)
  }

  true
}

// The machines that a typed tag may mean. `sought` is what their tags have to end with, or if what
// was typed can't be a tag, just that.
pub data Search { sought: Text, matches: List<MachineId> }

// The preview and every step go by this, so they can't disagree.
pub fn Manifest.search(self, typed: Str) -> Search {
  spec are_marks_known = every mark in tags.typed_marks(typed) {
    any other in @machines { tags.marks(other.tag).has(mark) }
  }

  claim every id in result.matches { id < @machines.size }
  claim every id, machine in @machines {
    result.matches.has(id)
      == (tags.ending_of(typed) is some(ending)
        and tags.key_of(machine.tag).ends_with(ending)
        and are_marks_known)
  }

  claim if are_marks_known and tags.ending_of(typed) is some(ending) {
    result.sought == ending
  } else {
    result.sought == unicode.trim(typed)
  }

  if @has_marks_of(typed) and tags.ending_of(typed) is some(ending) {
    Search { sought: ending, matches: @ending_with(ending) }
  } else {
    Search { sought: unicode.trim(typed), matches: [] }
  }
}

// A mark that's in no tag is most likely a digit that was typed with Shift held, and ignoring it
// would find the wrong box.
fn Manifest.has_marks_of(self, typed: Str) -> Bool {
  tags.typed_marks(typed).all(mark => @machines.any(machine => tags.marks(machine.tag).has(mark)))
}

// Returns the machines whose tags end as given.
fn Manifest.ending_with(self, ending: Str) -> List<MachineId> {
  claim every id in result { id < @machines.size }
  claim every id in 0..@machines.size {
    result.has(id) == tags.key_of(@machines[id].tag).ends_with(ending)
  }

  claim every at in 1..result.size { result[at - 1] < result[at] }

  var found = List<MachineId>()
  for id, machine in @machines {
    if tags.key_of(machine.tag).ends_with(ending) { found.push(id) }
  }

  found
}

// A service is known by its key, so that "Email" and "email" are one.
pub spec fn Machine.gives(self, key: Text) -> Bool {
  any service in @services { unicode.name_key(service) == key }
}

// Returns the keys of the services that the marked machines give.
pub fn Manifest.services_on(self, is_marked: [Bool]) -> Set<Text> {
  require is_marked.size == @machines.size
  claim every key: Text {
    result.has(key) == any id, machine in @machines { is_marked[id] and machine.gives(key) }
  }

  var services = Set<Text>()
  for id, machine in @machines {
    if not is_marked[id] { continue }
    for service in machine.services { services.add(unicode.name_key(service)) }
  }

  services
}
