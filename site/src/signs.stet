// Puts an answer into the words of the big sign.
import ./dock { Action, Dock, Place }
import ./losses
import ./manifest { Machine, MachineId }
import ./move { Answer, Move }
import ./note_length { first_that_fits }
import ./tags
import ./wording { listings, listings_of_needs, sentences }

pub type Tone = plain | go | park | stop | running | damage | loss

pub type Headline = rack(rack: Text, slot: Text) | cart(Int) | words(Text)

pub data Sign { tone: Tone, lead: Text, headline: Headline, note: Text }

// `dock` is the move's own, which is passed in so that the log isn't replayed again.
pub fn sign_for(answer: Answer, move: Move, dock: Dock) -> Sign {
  match answer {
    :idle => idle(dock)
    :done(action, id) => done(action, id, move, dock)
    :refused(action, id) => refused(action, id, dock)
    :undone(action, id) => undone(action, id, dock)
    :ambiguous(sought, matches) => ambiguous(sought, matches.map(id => dock.manifest.machines[id]))
    :unknown(sought) => stop("No such tag", "No tag on the manifest ends in {sought}.")
    :no_machine(:send_in) => stop("None called", "No parked machine is ready to go inside.")
    :no_machine(_) => stop("Which one?", "Type the end of its tag, and press the key again.")
    :nothing_to_undo => stop("Nothing to undo", "Every machine is still on the truck.")
  }
}

fn stop(words: Str, note: Str) -> Sign {
  Sign { tone: :stop, lead: "Nothing changed", headline: :words(words), note }
}

fn idle(dock: Dock) -> Sign {
  on_truck = dock.places.count(place => place == :truck)
  lead = "{on_truck.with_noun("machine", "machines")} on the truck"
  (words, note) = if on_truck > 0 {
    ("Type a tag", "Its last few characters are enough. Then press Enter.")
  } else if not dock.called().is_empty() {
    ("Clear the carts", "Press → to send in each machine that is called forward.")
  } else if dock.places.all(place => place.has_gone_inside()) {
    ("All inside", "Press F4 for the closing report.")
  } else {
    ("No more can go in", "Press F4 for the closing report.")
  }

  Sign { tone: :plain, lead, headline: :words(words), note }
}

// `move` and `dock` already have the step.
fn done(action: Action, id: MachineId, move: Move, dock: Dock) -> Sign {
  match action {
    :check_in => if dock.places[id] is :cart(number) {
      to_cart("Park it", number, waiting_note("It waits", id, dock))
    } else {
      to_rack("Send it inside", id, dock)
    }
    :send_in => {
      :cart(number) = move.previous_place(id) else panic("only a parked machine is sent in")
      to_rack("Send it in from cart {number}", id, dock)
    }
    :put_back => if dock.places[id] is :cart(number) {
      to_cart("Put back", number, back_in_line(id, move, dock))
    } else {
      to_rack("Put back", id, dock)
    }
    :mark_running => Sign {
      tone: :running,
      lead: "Marked as",
      headline: :words("Running"),
      note: whereabouts(id, dock),
    }
    :record_damage => Sign {
      tone: :damage,
      lead: "Damage recorded",
      headline: :words(dock.damage[id].name),
      note: whereabouts(id, dock, then: if_it_is_worse(id, dock)),
    }
    :write_off => Sign {
      tone: :loss,
      lead: "Written off",
      headline: :words(if dock.places[id] == :lost { "Lost" } else { "Set aside" }),
      note: cost_of_write_offs(dock),
    }
  }
}

fn to_cart(lead: Str, number: Int, note: Str) -> Sign {
  Sign { tone: :park, lead, headline: :cart(number), note }
}

fn to_rack(lead: Str, id: MachineId, dock: Dock) -> Sign {
  machine = dock.manifest.machines[id]
  headline = Headline.rack(machine.rack, machine.slot)
  Sign { tone: :go, lead, headline, note: effect_of_entry(id, dock) }
}

fn if_it_is_worse(id: MachineId, dock: Dock) -> Text? {
  if dock.allows(:record_damage, id) { "Press ↓ again if it's worse." } else { none }
}

fn back_in_line(id: MachineId, move: Move, dock: Dock) -> Text {
  detour: Text? = match move.previous_place(id) {
    :set_aside(some(left)) if dock.places[id] != :cart(left) => "Cart {left} is full."
    else => none
  }

  if dock.called().has(id) { return sentences(["It's called forward.", detour]) }
  waiting_note("It waits", id, dock, then: detour)
}

fn effect_of_entry(id: MachineId, dock: Dock) -> Text {
  if dock.places.all(place => place.has_gone_inside()) {
    return "That's the last one. Press F4 for the closing report."
  }

  freed = dock.called().filter(other => dock.relies_on(other, id))
  if freed.is_empty() { return "" }
  first_that_fits(listings(names_of(freed, dock)).map(names => "That calls forward {names}."))
}

fn cost_of_write_offs(dock: Dock) -> Text {
  (stuck, cut_off) = (losses.stuck(dock).count(it => it), losses.cut_off(dock).size)
  if stuck == 0 and cut_off == 0 { return "Nothing is stuck or cut off." }
  "In all, {stuck.with_noun("machine is", "machines are")} stuck "
    + "and {cut_off.with_noun("service is", "services are")} cut off."
}

fn refused(action: Action, id: MachineId, dock: Dock) -> Sign {
  place = dock.places[id]
  match action {
    :check_in => stop("Repeated tag", whereabouts(id, dock))
    :send_in => stop(why_not_sent_in(place), whereabouts(id, dock))
    :mark_running => stop(why_not_marked_running(place), whereabouts(id, dock))
    :record_damage => stop(why_no_damage(place), whereabouts(id, dock))
    :write_off => if dock.first_relying_on(id) is some(other) {
      stop("Still needed", "{dock.manifest.machines[other].name} is inside, and needs it.")
    } else {
      stop("Already written off", whereabouts(id, dock))
    }
    :put_back => if place.is_set_aside() {
      stop("Unmet need", waiting_note("It stays set aside, waiting", id, dock))
    } else {
      stop("Not set aside", whereabouts(id, dock))
    }
  }
}

table why_not_sent_in(place: Place) -> Str {
  :truck or :lost     => "Not checked in"
  :cart(_)            => "Not its turn"
  :inside or :running => "Already inside"
  :set_aside(_)       => "Written off"
}

table why_not_marked_running(place: Place) -> Str {
  :truck or :lost     => "Not checked in"
  :cart(_)            => "Not inside yet"
  :inside or :running => "Already running"
  :set_aside(_)       => "Written off"
}

fn why_no_damage(place: Place) -> Str {
  if place.is_received() { "Already broken" } else { "Not checked in" }
}

fn undone(action: Action, id: MachineId, dock: Dock) -> Sign {
  (lead, note) = match action {
    :check_in => ("Check-in", whereabouts(id, dock))
    :send_in => ("Sending inside", whereabouts(id, dock))
    :mark_running => ("Marking as running", whereabouts(id, dock))
    :record_damage => ("Damage", "It's now recorded as {dock.damage[id].name}.")
    :write_off => ("Writing off", whereabouts(id, dock))
    :put_back => ("Putting back", whereabouts(id, dock))
  }

  Sign { tone: :plain, lead, headline: :words("Undone"), note }
}

fn ambiguous(ending: Str, matches: [Machine]) -> Sign {
  advice = if matches.any(machine => tags.plain(machine.tag) == ending) {
    "Type more of the tag, or {tags.key_of(ending)} if that's all of it."
  } else {
    "Type more of the tag."
  }

  notes = listings(matches.map(machine => machine.tag)).map(it => "{it} end in {ending}. {advice}")
  stop("{matches.size} tags match", first_that_fits(notes))
}

// `then` is a sentence to end with, for which the note has to leave room.
fn whereabouts(id: MachineId, dock: Dock, then: Text? = none) -> Text {
  machine = dock.manifest.machines[id]
  sentence = match dock.places[id] {
    :truck => "It's on the truck."
    :lost => "It's lost."
    :set_aside(_) => "It's set aside."
    :cart(number) if dock.called().has(id) => "It's on cart {number}, and is called forward."
    :cart(number) => return waiting_note("It's on cart {number}, waiting", id, dock, then: then)
    :inside | :running => "It's in rack {machine.rack}, slot {machine.slot}."
  }

  sentences([sentence, then])
}

// Says why the machine is stuck, if it is, and then names as much as fits of what it waits for.
fn waiting_note(opening: Str, id: MachineId, dock: Dock, then: Text? = none) -> Text {
  stuck = why_stuck(id, dock)
  unmet = dock.manifest.machines[id].needs.filter(need => not dock.meets(need))
  ways = listings_of_needs(unmet.map(need => names_of(need, dock)))
  first_that_fits(ways.map(needs => sentences([stuck, "{opening} for {needs}.", then])))
}

fn why_stuck(id: MachineId, dock: Dock) -> Text? {
  box = try losses.to_blame(dock, id)
  fate = if dock.places[box] == :lost { "lost" } else { "set aside" }
  "It's stuck because {dock.manifest.machines[box].name} is {fate}."
}

fn names_of(ids: [MachineId], dock: Dock) -> List<Text> {
  ids.map(id => dock.manifest.machines[id].name)
}
