// Changes the manifest in the middle of a move, as when a box turns up that nobody listed.
import ./dock { Dock, Place }
import ./manifest { MachineId, Manifest }
import ./move { Move, Step }
import ./tags

// `conflict` has the name of a machine that the new manifest leaves out, or would have sent
// somewhere else.
pub type Correction = carried_over(Move) | conflict(name: Text)

// Takes the same steps under the new manifest. The boxes have really been moved, so each step has
// to put its machine in the same place as before.
pub fn correct(move: Move, manifest: Manifest) -> Correction {
  ids = Map.of(manifest.ids(), id => (tags.plain(manifest.machines[id].tag), id))
  var as_it_was = Dock(move.manifest), corrected = Dock(manifest), log = List<Step>()
  for step in move.log {
    machine = move.manifest.machines[step.machine]
    id = ids.get(tags.plain(machine.tag)) else return :conflict(machine.name)
    as_it_was.apply(step.action, step.machine)
    corrected.apply(step.action, id)
    if position(corrected, id) != position(as_it_was, step.machine) {
      return :conflict(machine.name)
    }

    log.push(Step { ..step, machine: id })
  }

  :carried_over(Move(manifest, log: log))
}

// A machine's rack and slot only matter once it has gone there.
fn position(dock: Dock, id: MachineId) -> (Place, Text, Text) {
  (place, machine) = (dock.places[id], dock.manifest.machines[id])
  if place.has_gone_inside() { (place, machine.rack, machine.slot) } else { (place, "", "") }
}
