// Names the box to ask the movers for next.
import ./desk
import ./holdups { Holdup }

pub view QuietLine() {
  live worst = holdups.worst(desk.dock)
  live lost = desk.dock.places.count(place => place == :lost)

  <p class="quiet-line">
    if @worst is some(holdup) {
      machine = desk.machines[holdup.machine]
      "Still missing: "
      <strong>{machine.name}</strong>
      " ({machine.tag}), which holds up {cost(holdup)}."
    } else if @lost > 0 {
      "The truck is empty, and {@lost.with_noun("box is", "boxes are")} lost."
    } else {
      "Nothing is missing."
    }
  </p>
}

fn cost(holdup: Holdup) -> Text {
  services = holdup.services.with_noun("service", "services")
  dependents = holdup.dependents.with_noun("other machine", "other machines")
  match (holdup.services, holdup.dependents) {
    (0, 0) => "nothing else"
    (_, 0) => services
    (0, _) => dependents
    else => "{services} and {dependents}"
  }
}
