// The closing report for the movers: what arrived, when, and in what state.
import csv
import fields
import locale
import ./dock { Damage, Dock }
import ./manifest { MachineId }
import ./move { Move }

// `damage_noted` is when the damage got its present grade.
pub data Line {
  key tag: Text,
  name: Text,
  place: Text,
  received: Moment? = none,
  condition: Damage? = none,
  damage_noted: Moment? = none,
}

pub Line is fields.Fields

pub fn Line.is_missing(self) -> Bool { @received is none }
pub fn Line.is_damaged(self) -> Bool { @damage_noted is not none }

// A line for each machine, in the order of their tags.
pub fn lines(move: Move) -> List<Line> {
  dock = move.dock()
  var found = move.manifest.ids().map(id => untimed_line(dock, id))
  for step in move.log {
    if step.action == :check_in { found[step.machine].received = step.at }
    if step.action == :record_damage { found[step.machine].damage_noted = step.at }
  }

  found.sorted_by(line => line.tag)
}

fn untimed_line(dock: Dock, id: MachineId) -> Line {
  machine = dock.manifest.machines[id]
  place = match dock.places[id] {
    :truck => return Line { tag: machine.tag, name: machine.name, place: "Not received" }
    :cart(number) => "Cart {number}"
    :inside => "Rack {machine.rack} slot {machine.slot}"
    :running => "Rack {machine.rack} slot {machine.slot} (running)"
  }

  Line { tag: machine.tag, name: machine.name, place, condition: dock.damage[id] }
}

pub fn as_csv(listed: [Line]) -> Text {
  var writer = csv.Writer.for_people(',', [:words, :words])
  writer.write_row(["Tag", "Name", "Place", "Received", "Condition", "Damage noted"])
  for line in listed {
    writer.write_row([
      line.tag,
      line.name,
      line.place,
      date_and_time(line.received),
      line.condition?.name else "",
      date_and_time(line.damage_noted),
    ])
  }

  // Excel needs this mark to read the file as UTF-8.
  "\u{feff}{writer.take_text()}"
}

fn date_and_time(moment: Moment?) -> Text { locale.date_time(moment else return "") }
