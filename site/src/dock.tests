import ./helpers { database, mail, names, small_manifest, storage, web }

fn after_checking_in(ids: [MachineId]) -> Dock {
  var dock = Dock(small_manifest())
  for id in ids { dock.apply(:check_in, id) }
  dock
}

test "a machine goes straight inside if all that it needs is there" {
  dock = after_checking_in([storage, database, mail])
  expect dock.places == [:inside, :truck, :inside, :cart(1), :truck]
}

test "a machine is called when the last thing it needs goes inside, and not when that is called" {
  var dock = after_checking_in([web, mail, database])
  expect dock.called() == []
  dock.apply(:check_in, storage)
  expect dock.called() == [database]
  dock.apply(:check_in, names)
  expect dock.called() == [mail, database]
  dock.apply(:send_in, database)
  expect dock.called() == [web, mail]
}

test "a need with choices is met by whichever goes inside, but not by one that's parked" {
  var dock = Dock(small_manifest(mail_needs: [[names, database]]))
  for id in [mail, database] { dock.apply(:check_in, id) }
  expect dock.called() == []
  if each(true, false) {
    dock.apply(:check_in, names)
  } else {
    dock.apply(:check_in, storage)
    dock.apply(:send_in, database)
  }

  expect dock.called() == [mail]
}

test "a machine that is running still counts as inside" {
  var dock = after_checking_in([database, storage])
  dock.apply(:mark_running, storage)
  expect dock.places[storage] == :running and dock.called() == [database]
}

test "a full cart starts another, and a gap on an earlier cart is filled first" {
  expect after_checking_in([database, mail, web]).places[web] == :cart(2)

  var dock = after_checking_in([database, web, storage])
  dock.apply(:send_in, database)
  dock.apply(:check_in, mail)
  expect dock.places[mail] == :cart(1)
}

test "an action that is out of turn changes nothing" {
  before = after_checking_in([web, names])
  (action, id) = each(
    (Action.check_in, web),
    (Action.check_in, names),
    (Action.send_in, web),
    (Action.send_in, storage),
    (Action.mark_running, web),
    (Action.record_damage, storage),
    (Action.put_back, storage),
    (Action.put_back, names),
    (Action.put_back, web),
  )
  var dock = copy before
  dock.apply(action, id)
  expect dock == before
}

test "damage gets a grade worse each time, and holds nothing up" {
  var dock = after_checking_in([database, storage])
  for grade in [Damage.scuffed, Damage.dented, Damage.broken, Damage.broken] {
    dock.apply(:record_damage, database)
    expect dock.damage[database] == grade and dock.called() == [database]
  }
}

test "damage stays with a machine as it goes inside and starts running" {
  var dock = after_checking_in([database, storage])
  for action in [Action.record_damage, :send_in, :mark_running] { dock.apply(action, database) }
  expect dock.places[database] == :running
  expect dock.damage == [:unharmed, :unharmed, :scuffed, :unharmed, :unharmed]
}

test "a box that's written off the truck is lost, until it's checked in as usual" {
  var dock = after_checking_in([database])
  for id in [storage, mail] { dock.apply(:write_off, id) }
  expect dock.places == [:lost, :truck, :cart(1), :lost, :truck] and dock.called() == []
  for id in [mail, storage] { dock.apply(:check_in, id) }
  expect dock.places == [:inside, :truck, :cart(1), :cart(1), :truck]
  expect dock.waiting() == [database, mail] and dock.called() == [database]
}

test "a machine that's set aside leaves its cart and the line, and keeps its damage" {
  var dock = after_checking_in([mail, database])
  for action in [Action.record_damage, :write_off, :record_damage] { dock.apply(action, mail) }
  dock.apply(:check_in, web)
  expect dock.places == [:truck, :truck, :cart(1), :set_aside(1), :cart(1)]
  expect dock.waiting() == [database, web] and dock.damage[mail] == :dented
}

test "a written-off machine can't be written off again, sent in or run" {
  var dock = after_checking_in([storage])
  for id in [storage, names] { dock.apply(:write_off, id) }
  expect Action.all.filter(action => dock.allows(action, storage)) == [:record_damage, :put_back]
  expect Action.all.filter(action => dock.allows(action, names)) == [:check_in]
}

test "a machine can't be written off while it alone meets a need of one that's inside" {
  var dock = Dock(small_manifest(mail_needs: [[storage, names]]))
  for id in [storage, mail] { dock.apply(:check_in, id) }
  if each(false, true) { dock.apply(:mark_running, mail) }
  expect dock.first_relying_on(storage) == mail and not dock.allows(:write_off, storage)
  dock.apply(:check_in, names)
  dock.apply(:write_off, storage)
  expect dock.places[storage] == :set_aside(none) and not dock.allows(:write_off, names)
  dock.apply(:write_off, mail)
  expect dock.allows(:write_off, names)
}

test "a machine that's put back in its rack keeps its damage, and isn't running" {
  var dock = after_checking_in([database, storage])
  for action in [Action.mark_running, :record_damage, :write_off, :put_back] {
    dock.apply(action, storage)
  }

  expect dock.places[storage] == :inside and dock.damage[storage] == :scuffed
  expect dock.called() == [database]
}

test "a machine that was sent in from a cart is put back in its rack" {
  var dock = after_checking_in([database, storage])
  for action in [Action.send_in, :write_off, :put_back] { dock.apply(action, database) }
  expect dock.places[database] == :inside and dock.waiting() == []
}

test "machines get their old carts and turns, in whatever order they're put back" {
  before = after_checking_in([web, database, mail])
  var dock = copy before
  for id in [database, mail, web] { dock.apply(:write_off, id) }
  for id in each([mail, database, web], [web, mail, database], [database, web, mail]) {
    dock.apply(:put_back, id)
  }

  expect dock == before and dock.waiting() == [web, database, mail]
}

test "a machine whose cart has filled up is put back on another, with its old turn" {
  var dock = after_checking_in([mail, database])
  dock.apply(:write_off, mail)
  dock.apply(:check_in, web)
  dock.apply(:put_back, mail)
  expect dock.places == [:truck, :truck, :cart(1), :cart(2), :cart(1)]
  expect dock.waiting() == [mail, database, web]
}

test "a machine can't be put back in its rack until its needs are met again" {
  var dock = after_checking_in([storage, database])
  for id in [database, storage] { dock.apply(:write_off, id) }
  expect not dock.allows(:put_back, database)
  for id in [storage, database] { dock.apply(:put_back, id) }
  expect dock.places[database] == :inside
}
