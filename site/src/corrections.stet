// Changes the manifest in the middle of a move, as when a box turns up that nobody listed.
import ./dock { Dock, Place }
import ./manifest { MachineId, Manifest }
import ./move { Move, Step, replayed }
import ./tags

part proofs/corrections

// `conflict` has the name of a machine that the new manifest leaves out, would have had inside
// with an unmet need, or would have sent to another slot or cart.
pub type Correction = carried_over(Move) | conflict(name: Text)

// Takes the same steps under the new manifest. The boxes have really been moved, so each step has
// to put its machine in the same place as before. One that was parked is parked again, whatever it
// now needs.
pub fn correct(move: Move, manifest: Manifest) -> Correction {
  // No step is lost, added or moved, and each keeps its action, its time and its tag.
  claim if result is :carried_over(fixed) {
    identical(fixed.manifest, manifest)
      and are_same_steps(move.manifest, move.log, manifest, fixed.log)
  }

  // The dock is as it was, and so is each earlier dock that undo can go back to.
  claim if result is :carried_over(fixed) { has_same_history(move, manifest, fixed.log) }

  // It's refused only if those steps can't give the same docks under the new manifest, even with
  // each parked machine parked again.
  claim if result is :conflict(_) { cannot_be_carried_over(move, manifest) }

  ids = Map.of(manifest.ids(), id => (tags.plain(manifest.machines[id].tag), id))
  prove every id, listed in manifest.machines {
    manifest.ids()[id] == id and ids.has(tags.plain(listed.tag))
  }

  var as_it_was = Dock(move.manifest), corrected = Dock(manifest), log = List<Step>()
  for done, step in move.log {
    invariant are_same_steps(move.manifest, move.log[..done], manifest, log)
    invariant parks_the_same_machines(move, log)
    invariant is_replay(as_it_was, move.manifest, move.log[..done])
    invariant is_replay(corrected, manifest, log)
    invariant are_alike(as_it_was, corrected)
    invariant are_same_machines(move.manifest, as_it_was.turns, manifest, corrected.turns)
    invariant has_same_history(move, manifest, log)

    machine = move.manifest.machines[step.machine]
    id = ids.get(tags.plain(machine.tag)) else return :conflict(machine.name)
    as_it_was.apply(step.action, step.machine, must_park: step.must_park)
    must_park = step.action == :check_in and as_it_was.places[step.machine].is_parked()
    again = Step { ..step, machine: id, must_park }
    corrected.apply(step.action, id, must_park: must_park)
    proof next_step_decides(move, manifest, log, again, as_it_was, corrected)
    if position(corrected, id) != position(as_it_was, step.machine) {
      prove not are_alike(as_it_was, corrected)
      if step.action == :write_off and corrected.first_relying_on(id) is some(other) {
        return :conflict(manifest.machines[other].name)
      }

      return :conflict(machine.name)
    }

    prove agree_on_shared_machines(as_it_was, corrected)
    proof same_turns_give_same_line(as_it_was, as_it_was.turns, corrected, corrected.turns)
    prove are_same_machines(move.manifest, as_it_was.waiting(), manifest, corrected.waiting())
    prove are_alike(as_it_was, corrected)
    log.push(again)
  }

  :carried_over(Move(manifest, log: log))
}

// A machine's rack and slot only matter once it has gone there.
fn position(dock: Dock, id: MachineId) -> (Place, Text, Text) {
  (place, machine) = (dock.places[id], dock.manifest.machines[id])
  if place.has_gone_inside() { (place, machine.rack, machine.slot) } else { (place, "", "") }
}

// A machine's id may differ from one manifest to the next, so it's known by its tag.
spec fn is_same_machine(
  before: Manifest,
  id: MachineId,
  after: Manifest,
  new_id: MachineId,
) -> Bool {
  id < before.machines.size
    and new_id < after.machines.size
    and before.machines[id].has_tag_of(after.machines[new_id])
}

spec fn are_same_steps(before: Manifest, log: [Step], after: Manifest, new_log: [Step]) -> Bool {
  log.size == new_log.size and every index, step in log {
    again = new_log[index]
    step.action == again.action
      and step.at == again.at
      and is_same_machine(before, step.machine, after, again.machine)
  }
}

spec fn parks_the_same_machines(move: Move, log: [Step]) -> Bool {
  log.size <= move.log.size and every index, step in log {
    places = replayed(move.manifest, move.log[..index + 1]).places
    step.must_park
      == (step.action == :check_in and places.get(move.log[index].machine) is some(:cart(_)))
  }
}

spec fn cannot_be_carried_over(move: Move, manifest: Manifest) -> Bool {
  every log: List<Step> {
    if are_same_steps(move.manifest, move.log, manifest, log)
        and parks_the_same_machines(move, log) {
      not has_same_history(move, manifest, log)
    }
  }
}

// Whether, after any number of this log's steps, the dock is like the move's after as many.
spec fn has_same_history(move: Move, manifest: Manifest, log: [Step]) -> Bool {
  log.size <= move.log.size and every done in 0..=log.size {
    are_alike(replayed(move.manifest, move.log[..done]), replayed(manifest, log[..done]))
  }
}

spec fn are_alike(before: Dock, after: Dock) -> Bool {
  opaque

  agree_on_shared_machines(before, after)
    and are_same_machines(before.manifest, before.waiting(), after.manifest, after.waiting())
    and lists_all_touched(after.manifest, before)
    and lists_all_touched(before.manifest, after)
}

spec fn agree_on_shared_machines(before: Dock, after: Dock) -> Bool {
  every id, machine in before.manifest.machines {
    every new_id, relisted in after.manifest.machines {
      if machine.has_tag_of(relisted) {
        before.places[id] == after.places[new_id]
          and before.damage[id] == after.damage[new_id]
          and if before.places[id] is :inside | :running {
            machine.rack == relisted.rack and machine.slot == relisted.slot
          }
      }
    }
  }
}

spec fn are_same_machines(
  before: Manifest,
  line: [MachineId],
  after: Manifest,
  new_line: [MachineId],
) -> Bool {
  line.size == new_line.size
    and every index, id in line { is_same_machine(before, id, after, new_line[index]) }
}

// Whether the manifest has each of the dock's machines that is off the truck, lost or damaged.
spec fn lists_all_touched(manifest: Manifest, dock: Dock) -> Bool {
  every id, machine in dock.manifest.machines {
    if dock.places[id] != :truck or dock.damage[id] != :unharmed {
      any listed in manifest.machines { machine.has_tag_of(listed) }
    }
  }
}
