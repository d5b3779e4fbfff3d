// Puts an answer into the words of the big sign.
import ./dock { Action, Dock }
import ./losses
import ./manifest { Machine, MachineId }
import ./move { Answer, Move }
import ./tags

const most_listed = 4

pub type Tone = plain | go | park | stop | running | damage | loss

pub type Headline = rack(rack: Text, slot: Text) | cart(Int) | words(Text)

pub data Sign { tone: Tone, lead: Text, headline: Headline, note: Text }

// `dock` is the move's own, which is passed in so that the log isn't replayed again.
pub fn sign_for(answer: Answer, move: Move, dock: Dock) -> Sign {
  match answer {
    :idle => idle(dock)
    :done(action, id) => done(action, id, move, dock)
    :refused(action, id) => refused(action, id, dock)
    :undone(action, id) => undone(action, id, dock)
    :ambiguous(ending, matches) => ambiguous(ending, matches.map(id => dock.manifest.machines[id]))
    :unknown(ending) => stop("No such tag", "No tag on the manifest ends in {ending}.")
    :no_machine(:send_in) => stop("None called", "No parked machine is ready to go inside.")
    :no_machine(_) => stop("Which one?", "Type the end of its tag, and press the key again.")
    :nothing_to_undo => stop("Nothing to undo", "Every machine is still on the truck.")
  }
}

fn stop(words: Str, note: Str) -> Sign {
  Sign { tone: :stop, lead: "Nothing changed", headline: :words(words), note }
}

fn idle(dock: Dock) -> Sign {
  on_truck = dock.places.count(place => place == :truck)
  lead = "{on_truck.with_noun("machine", "machines")} on the truck"
  (words, note) = if on_truck > 0 {
    ("Type a tag", "Its last few characters are enough. Then press Enter.")
  } else if not dock.called().is_empty() {
    ("Clear the carts", "Press → to send in each machine that is called forward.")
  } else if dock.places.all(place => place.has_gone_inside()) {
    ("All inside", "Press F4 for the closing report.")
  } else {
    ("No more can go in", "Press F4 for the closing report.")
  }

  Sign { tone: :plain, lead, headline: :words(words), note }
}

fn done(action: Action, id: MachineId, move: Move, dock: Dock) -> Sign {
  machine = dock.manifest.machines[id]
  match (action, dock.places[id]) {
    (:mark_running, _) => Sign {
      tone: :running,
      lead: "Marked as",
      headline: :words("Running"),
      note: whereabouts(id, dock),
    }
    (:record_damage, _) => Sign {
      tone: :damage,
      lead: "Damage recorded",
      headline: :words(dock.damage[id].name),
      note: whereabouts(id, dock)
        + if dock.allows(:record_damage, id) { " Press ↓ again if it's worse." } else { "" },
    }
    (:write_off, place) => Sign {
      tone: :loss,
      lead: "Written off",
      headline: :words(if place == :lost { "Lost" } else { "Set aside" }),
      note: cost_of_write_offs(dock),
    }
    (:put_back, :cart(number)) => Sign {
      tone: :park,
      lead: "Put back",
      headline: :cart(number),
      note: back_in_line(id, move, dock),
    }
    (_, :cart(number)) => Sign {
      tone: :park,
      lead: "Park it",
      headline: :cart(number),
      note: "{why_stuck(id, dock)}It waits for {awaited(id, dock)}.",
    }
    else => Sign {
      tone: :go,
      lead: if action == :send_in and move.previous_place(id) is :cart(number) {
        "Send it in from cart {number}"
      } else if action == :put_back {
        "Put back"
      } else {
        "Send it inside"
      },
      headline: :rack(machine.rack, machine.slot),
      note: effect_of_entry(id, dock),
    }
  }
}

fn back_in_line(id: MachineId, move: Move, dock: Dock) -> Text {
  detour = match move.previous_place(id) {
    :set_aside(some(left)) if dock.places[id] != :cart(left) => " Cart {left} is full."
    else => ""
  }

  if dock.called().has(id) { return "It's called forward.{detour}" }
  "{why_stuck(id, dock)}It waits for {awaited(id, dock)}.{detour}"
}

fn effect_of_entry(id: MachineId, dock: Dock) -> Text {
  if dock.places.all(place => place.has_gone_inside()) {
    return "That's the last one. Press F4 for the closing report."
  }

  freed = dock.called().filter(other => dock.relies_on(other, id))
  if freed.is_empty() { "" } else { "That calls forward {listed(names_of(freed, dock))}." }
}

fn cost_of_write_offs(dock: Dock) -> Text {
  (stuck, cut_off) = (losses.stuck(dock).count(it => it), losses.cut_off(dock).size)
  if stuck == 0 and cut_off == 0 { return "Nothing is stuck or cut off." }
  "In all, {stuck.with_noun("machine is", "machines are")} stuck "
    + "and {cut_off.with_noun("service is", "services are")} cut off."
}

// A sentence to go before another, or nothing if the machine isn't stuck.
fn why_stuck(id: MachineId, dock: Dock) -> Text {
  box = losses.to_blame(dock, id) else return ""
  fate = if dock.places[box] == :lost { "lost" } else { "set aside" }
  "It's stuck because {dock.manifest.machines[box].name} is {fate}. "
}

fn refused(action: Action, id: MachineId, dock: Dock) -> Sign {
  if action == :write_off and dock.first_relying_on(id) is some(other) {
    return stop("Still needed", "{dock.manifest.machines[other].name} is inside, and needs it.")
  }

  if action == :put_back and dock.places[id].is_set_aside() {
    return stop("Unmet need", "It stays set aside, waiting for {awaited(id, dock)}.")
  }

  words = match (action, dock.places[id]) {
    (:check_in, _) => "Repeated tag"
    (:write_off, _) => "Already written off"
    (:put_back, _) => "Not set aside"
    (_, :truck | :lost) => "Not checked in"
    (:record_damage, _) => "Already broken"
    (_, :set_aside(_)) => "Written off"
    (:send_in, :cart(_)) => "Not its turn"
    (:send_in, _) => "Already inside"
    (:mark_running, :cart(_)) => "Not inside yet"
    (:mark_running, _) => "Already running"
  }

  stop(words, whereabouts(id, dock))
}

fn undone(action: Action, id: MachineId, dock: Dock) -> Sign {
  (lead, note) = match action {
    :check_in => ("Check-in", whereabouts(id, dock))
    :send_in => ("Sending inside", whereabouts(id, dock))
    :mark_running => ("Marking as running", whereabouts(id, dock))
    :record_damage => ("Damage", "It's now recorded as {dock.damage[id].name}.")
    :write_off => ("Writing off", whereabouts(id, dock))
    :put_back => ("Putting back", whereabouts(id, dock))
  }

  Sign { tone: :plain, lead, headline: :words("Undone"), note }
}

fn ambiguous(ending: Str, matches: [Machine]) -> Sign {
  var note = "{listed(matches.map(machine => machine.tag))} end in {ending}. Type more of the tag"
  if matches.any(machine => tags.plain(machine.tag) == ending) {
    note.add(", or {tags.key_of(ending)} if that's all of it")
  }

  stop("{matches.size} tags match", "{note}.")
}

fn whereabouts(id: MachineId, dock: Dock) -> Text {
  machine = dock.manifest.machines[id]
  match dock.places[id] {
    :truck => "It's on the truck."
    :lost => "It's lost."
    :set_aside(_) => "It's set aside."
    :cart(number) if dock.called().has(id) => "It's on cart {number}, and is called forward."
    :cart(number) => "{why_stuck(id, dock)}It's on cart {number}, waiting for {awaited(id, dock)}."
    :inside | :running => "It's in rack {machine.rack}, slot {machine.slot}."
  }
}

fn awaited(id: MachineId, dock: Dock) -> Text {
  unmet = dock.manifest.machines[id].needs.filter(need => not dock.meets(need))
  wordings = unmet.map(need => listed(names_of(need, dock), between: " or ", before_last: " or "))
  if unmet.all(need => need.size == 1) { return listed(wordings) }

  // Nobody could tell what "a and b or c" means.
  listed(wordings, between: ", for ", before_last: ", and for ")
}

fn names_of(ids: [MachineId], dock: Dock) -> List<Text> {
  ids.map(id => dock.manifest.machines[id].name)
}

// A long list is cut short, so that it fits on the sign.
fn listed(items: [Text], between: Str = ", ", before_last: Str = " and ") -> Text {
  if items.size <= 1 { return items.join("") }
  last = min(items.size, most_listed) - 1
  ending = if items.size > most_listed { "{items.size - last} more" } else { "{items[last]}" }
  "{items[..last].join(between)}{before_last}{ending}"
}

expect listed(["a", "b", "c", "d"]) == "a, b, c and d"
expect listed(["a", "b", "c", "d", "e"]) == "a, b, c and 2 more"
