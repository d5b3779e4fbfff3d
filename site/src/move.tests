import ./helpers { SmallId, database, mail, names, small_manifest, storage, web }

fn after_typing(endings: [Str]) -> Move {
  var move = Move(small_manifest())
  for ending in endings { _ = move.act_on_tag(:check_in, ending, Clock.now()) }
  move
}

test "an ambiguous, unknown or repeated tag is answered, and changes nothing" {
  before = after_typing(["21", "4"])
  var move = copy before

  // Only one tag that ends in 1 is left on the truck, but this may be the other one again.
  expect move.act_on_tag(:check_in, "1", Clock.now()) == :ambiguous("1", [storage, names])
  expect move.act_on_tag(:check_in, "9", Clock.now()) == :unknown("9")
  expect move.act_on_tag(:check_in, "21", Clock.now()) == :refused(:check_in, names)
  expect move.act_on_tag(:check_in, "54", Clock.now()) == :refused(:check_in, web)
  expect move == before
}

test "each key's step is recorded with its time, if the tag matches one machine" {
  var move = Move(small_manifest()), now = Clock.now(), recorded = List<Step>()
  for (action, ending, machine) in [
    (Action.check_in, "2", database),
    (Action.check_in, "11", storage),
    (Action.record_damage, "32", database),
    (Action.send_in, "2", database),
    (Action.mark_running, "=T11", storage),
  ] {
    now = now + 1m
    expect move.act_on_tag(action, "1", now) == :ambiguous("1", [storage, names])
    expect move.act_on_tag(action, ending, now) == :done(action, machine)
    recorded.push(Step { action, machine, at: now })
  }

  expect move.log == recorded
  expect move.dock().places == [:running, :truck, :inside, :truck, :truck]
}

test "undo puts a machine back in the middle of the line" {
  var move = after_typing(["54", "32", "43", "11"])
  expect move.act(:send_in, database, Clock.now()) == :done(:send_in, database)
  expect move.dock().waiting() == [web, mail]
  expect move.undo() == :undone(:send_in, database)
  expect move.dock().waiting() == [web, database, mail]
}

test "undoing a write-off puts a machine back in the middle of the line" {
  var move = after_typing(["54", "32", "43"])
  before = move.dock()
  expect move.act_on_tag(:write_off, "32", Clock.now()) == :done(:write_off, database)
  expect move.dock().waiting() == [web, mail]
  expect move.undo() == :undone(:write_off, database) and move.dock() == before
}

test "undoing a put-back sets the machine aside again, and restores the line" {
  var move = after_typing(["54", "32", "43"])
  _ = move.act(:write_off, database, Clock.now())
  before = move.dock()
  expect move.act_on_tag(:put_back, "32", Clock.now()) == :done(:put_back, database)
  expect move.dock().waiting() == [web, database, mail]
  expect move.undo() == :undone(:put_back, database) and move.dock() == before
  expect before.places[database] == :set_aside(1) and before.waiting() == [web, mail]
}

test "undo goes back through every dock that there has been" (steps: List<(Action, SmallId)>) {
  var move = Move(small_manifest()), earlier = List<Dock>()
  for (action, id) in steps {
    before = move.dock()
    if move.act(action, id, Clock.now()) is :done(_, _) { earlier.push(before) }
  }

  for dock in reverse earlier {
    expect move.undo() is :undone(_, _)
    expect move.dock() == dock
  }

  expect move.undo() == :nothing_to_undo
}

test "a saved move reads back, unless it names a machine that isn't there" {
  move = after_typing(["54"])
  saved = json.encode(move)
  expect json.try_decode<Move>(saved) == move
  expect json.try_decode<Move>(saved.replace(`"machine":4`, `"machine":5`)) is none
}

test "a saved move is refused if its needs go round in a circle, or its carts hold nothing" {
  saved = json.encode(after_typing(["54"]))
  expect json.try_decode<Move>(saved.replace(`"needs":[[0]]`, `"needs":[[4]]`)) is none
  expect json.try_decode<Move>(saved.replace(`"cart_size":2`, `"cart_size":0`)) is none
}

test "a saved move is refused if two of its machines share a tag" {
  saved = json.encode(after_typing(["54"]))
  expect json.try_decode<Move>(saved.replace("T-21", each("T-11", "t11"))) is none
}
