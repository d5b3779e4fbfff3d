// A whole move: the manifest and a log of what has been done. The dock is worked out from the log,
// so undo only has to drop the last step, and it still works after a reload.
import json { Json }
import ./dock { Action, Dock, Place, applied }
import ./manifest { MachineId, Manifest }

part proofs/move

// A correction sets `must_park` on each check-in that parked its machine, since the corrected needs
// may no longer explain why it's on a cart.
pub data Step { action: Action, machine: MachineId, at: Moment, must_park: Bool = false }
pub Step is Json

pub type Move { pub readonly manifest: Manifest, pub readonly log: List<Step> }
  claim every step in @log { step.machine < @manifest.machines.size }

pub Move is Json { is_saved = true }

// What came of a key.
pub type Answer =
  | idle
  | done(Action, MachineId)
  | refused(Action, MachineId)
  | undone(Action, MachineId)
  | ambiguous(sought: Text, matches: List<MachineId>)
  | unknown(sought: Text)
  | no_machine(Action)
  | nothing_to_undo

// The machine that the answer is about.
pub fn Answer.machine(self) -> MachineId? {
  match self {
    :done(_, id) | :refused(_, id) | :undone(_, id) => id
    else => none
  }
}

pub fn Move.new(manifest: Manifest, log: List<Step> = []) -> Move {
  require log.all(step => step.machine < manifest.machines.size)

  Move { manifest, log }
}

pub fn Move.dock(self) -> Dock {
  claim identical(result, replayed(@manifest, @log))
  claim identical(result.manifest, @manifest)

  // A machine has been received exactly when its check-in is in the log.
  claim every id, place in result.places { (place is not :truck | :lost) == has_check_in(@log, id) }

  // Nobody waits ahead of a machine that was checked in before it, whatever has been set aside and
  // put back since.
  claim is_in_order_of_arrival(@log, result.waiting())

  // No saved log can make the replay crash or hang.
  claim never panics
  claim terminates

  var dock = Dock(@manifest)
  for done, step in @log {
    invariant every id, place in dock.places { place.is_received() == (arrival(@log, id) < done) }
    invariant is_in_order_of_arrival(@log, dock.turns)

    dock.apply(step.action, step.machine, must_park: step.must_park)
  }

  dock
}

// The dock that a log stands for: it starts with a full truck, and each step is applied in turn.
pub spec fn replayed(manifest: Manifest, log: [Step]) -> Dock {
  last = log.last() else return Dock(manifest)
  before = replayed(manifest, log[..log.size - 1])
  applied(before, last.action, last.machine, must_park: last.must_park)
}

pub spec fn has_check_in(log: [Step], id: MachineId) -> Bool {
  any step in log { step.action == :check_in and step.machine == id }
}

spec fn is_in_order_of_arrival(log: [Step], line: [MachineId]) -> Bool {
  every later in 0..line.size {
    every earlier in 0..later { arrival(log, line[earlier]) < arrival(log, line[later]) }
  }
}

// How many steps came before the machine's check-in.
spec fn arrival(log: [Step], id: MachineId) -> Int {
  log.find_where(step => step.action == :check_in and step.machine == id) else log.size
}

// Where a machine was before the latest step.
pub fn Move.previous_place(self, id: MachineId) -> Place {
  var earlier = copy self
  _ = earlier.undo()
  earlier.dock().places[id]
}

pub fn Move.act(edit self, action: Action, id: MachineId, now: Moment) -> Answer {
  claim identical(@manifest, old @manifest)
  claim if old @dock().allows(action, id) {
    result == :done(action, id) and @log == old @log + [Step { action, machine: id, at: now }]
  } else {
    result == :refused(action, id) and identical(self, old self)
  }

  // Whatever is proved of Dock.apply is true of the dock that the page draws.
  claim identical(@dock(), applied(old @dock(), action, id))

  if not @dock().allows(action, id) { return :refused(action, id) }
  @log.push(Step { action, machine: id, at: now })
  :done(action, id)
}

// Acts on the one machine that matches what was typed.
pub fn Move.act_on_tag(edit self, action: Action, typed: Str, now: Moment) -> Answer {
  spec found = (old @manifest).search(typed).matches
  spec sought = (old @manifest).search(typed).sought

  // An ambiguous or unknown tag changes nothing.
  claim if found.size != 1 { identical(self, old self) }
  claim if found.size == 0 { result == :unknown(sought) }
  claim if found.size > 1 { result == :ambiguous(sought, found) }

  // With one match, every key has its step recorded and applied if the dock allows it, and
  // otherwise changes nothing.
  claim identical(@manifest, old @manifest)
  claim if found is [id] {
    if old @dock().allows(action, id) {
      result == :done(action, id) and @log == old @log + [Step { action, machine: id, at: now }]
    } else {
      result == :refused(action, id) and identical(self, old self)
    }
  }

  claim if found is [id] { identical(@dock(), applied(old @dock(), action, id)) }

  // A machine that is on the truck or lost is always checked in, and a repeated tag changes
  // nothing.
  claim if found.size == 1 and action == :check_in {
    if old @dock().places[found[0]] is :truck | :lost {
      result == :done(:check_in, found[0])
    } else {
      identical(self, old self)
    }
  }

  search = @manifest.search(typed)
  match search.matches {
    [] => :unknown(search.sought)
    [id] => @act(action, id, now)
    else => :ambiguous(search.sought, search.matches)
  }
}

pub fn Move.undo(edit self) -> Answer {
  claim identical(@manifest, old @manifest)
  claim match (old @log).last() {
    some(last) => result == :undone(last.action, last.machine) and @log + [last] == old @log
    none => result == :nothing_to_undo and identical(self, old self)
  }

  step = @log.pop() else return :nothing_to_undo
  :undone(step.action, step.machine)
}
