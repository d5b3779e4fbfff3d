// The closing report for the movers: what arrived, when, and in what state.
import csv
import fields
import locale
import ./dock { Damage, Dock, Place }
import ./losses
import ./manifest { MachineId }
import ./move { Move, has_check_in, replayed }

// The facts about one machine. `rack` and `slot` are where it belongs, whatever its place. It has
// no condition until it's received, and `damage_noted` is when the damage got its present grade.
pub data Line {
  key tag: Text,
  name: Text,
  rack: Text,
  slot: Text,
  place: Place,
  is_stuck: Bool,
  condition: Damage?,
  received: Moment? = none,
  damage_noted: Moment? = none,
}

pub fn Line.is_missing(self) -> Bool { not @place.is_received() }
pub fn Line.is_set_aside(self) -> Bool { @place.is_set_aside() }
pub fn Line.is_damaged(self) -> Bool { @condition is some(grade) and grade != :unharmed }

// A line as the table and the CSV show it, with its place in words. The table sorts by these
// fields, and nothing else is worked out from them.
pub data Row {
  tag: Text,
  name: Text,
  place: Text,
  received: Moment?,
  condition: Damage?,
  damage_noted: Moment?,
}

pub Row is fields.Fields

// A line for each machine, in the order of their tags.
pub fn lines(move: Move) -> List<Line> {
  // The movers sign this, so it has every machine, with whether it came and in what condition.
  spec actual = replayed(move.manifest, move.log)
  claim result.size == move.manifest.machines.size
  claim every id in 0..result.size {
    any line in result { is_true_of(line, actual, id) }
  }

  dock = move.dock()
  is_stuck = losses.stuck(dock)
  var found = move.manifest.ids().map(id => untimed_line(dock, id, is_stuck[id]))
  for done, step in move.log {
    invariant found.size == dock.places.size
    invariant every id, line in found {
      (line.received is not none) == has_check_in(move.log[..done], id) and is_about(line, dock, id)
    }

    if step.action == :check_in { found[step.machine].received = step.at }
    if step.action == :record_damage { found[step.machine].damage_noted = step.at }
  }

  found.sorted_by(line => line.tag)
}

spec fn is_true_of(line: Line, dock: Dock, id: MachineId) -> Bool {
  is_about(line, dock, id)
    and line.is_missing() == (dock.places[id] is :truck | :lost)
    and (line.received is none) == line.is_missing()
    and line.is_set_aside() == (dock.places[id] is :set_aside(_))
    and line.is_damaged()
      == (dock.places[id] is not :truck | :lost and dock.damage[id] != :unharmed)
}

spec fn is_about(line: Line, dock: Dock, id: MachineId) -> Bool {
  machine = dock.manifest.machines.get(id) else return false
  line.tag == machine.tag
    and line.name == machine.name
    and line.place == dock.places[id]
    and line.is_stuck == losses.stuck(dock)[id]
    and line.condition
      == if dock.places[id] is :truck | :lost { none } else { some(dock.damage[id]) }
}

fn untimed_line(dock: Dock, id: MachineId, is_stuck: Bool) -> Line {
  (machine, place) = (dock.manifest.machines[id], dock.places[id])
  Line {
    tag: machine.tag,
    name: machine.name,
    rack: machine.rack,
    slot: machine.slot,
    place,
    is_stuck,
    condition: if place.is_received() { dock.damage[id] } else { none },
  }
}

pub fn Line.row(self) -> Row {
  // These are the words that the movers sign.
  claim (result.place == "Lost") == (@place == :lost)
  claim (result.place == "Set aside") == (@place is :set_aside(_))
  claim (result.place == "Not received") == (@place == :truck)
  claim result.tag == @tag and result.name == @name and result.condition == @condition
  claim result.received == @received and result.damage_noted == @damage_noted

  place = match @place {
    :truck => "Not received"
    :lost => "Lost"
    :set_aside(_) => "Set aside"
    :cart(number) => "Cart {number}"
    :inside => "Rack {@rack} slot {@slot}"
    :running => "Rack {@rack} slot {@slot} (running)"
  }

  Row {
    tag: @tag,
    name: @name,
    place,
    received: @received,
    condition: @condition,
    damage_noted: @damage_noted,
  }
}

// Whether any of the report's times is on another day than `now`, by the laptop's clock.
pub fn has_another_day(listed: [Line], now: Moment) -> Bool {
  today = locale.moment_date(now)
  listed.any(
    line => [line.received, line.damage_noted].any(
      time => time is some(at) and locale.moment_date(at) != today
    )
  )
}

pub fn shown_time(moment: Moment?, with_date: Bool) -> Text {
  if with_date { date_and_time(moment) } else { locale.moment_time(moment else return "") }
}

pub fn as_csv(rows: [Row]) -> Text {
  var writer = csv.Writer.for_people(',', [:words, :words])
  writer.write_row(["Tag", "Name", "Place", "Received", "Condition", "Damage noted"])
  for row in rows {
    writer.write_row([
      row.tag,
      row.name,
      row.place,
      date_and_time(row.received),
      row.condition?.name else "",
      date_and_time(row.damage_noted),
    ])
  }

  // Excel needs this mark to read the file as UTF-8.
  "\u{feff}{writer.take_text()}"
}

fn date_and_time(moment: Moment?) -> Text { locale.date_time(moment else return "") }
