// Puts each machine after all that it needs, or finds the circle that prevents it.
part of manifest_text

// Gives each row an id that's higher than those of all its choices. The map is in order of id.
fn number_in_order(rows: [Row], needs: [List<Choices>]) -> Map<Size, MachineId> {
  var ids = Map<Size, MachineId>()
  loop {
    numbered = ids.size
    var last_left: Size? = none
    for at, row_needs in needs {
      if ids.has(at) { continue }
      if first_unnumbered(row_needs, ids) is none { ids[at] = ids.size } else { last_left = at }
    }

    start = last_left else return ids
    if ids.size == numbered {
      fail circle_fault(circle_from(start, needs, ids), rows, needs)
    }
  }
}

fn first_unnumbered(needs: [Choices], ids: Map<Size, MachineId>) -> Size? {
  for need in needs {
    if need.first_where(choice => not ids.has(choice)) is some(choice) { return choice }
  }

  none
}

// Every row that's left needs another that's left, so following them has to come round. In the
// circle that's returned, each row has the next among its choices, and the last has the first.
fn circle_from(start: Size, needs: [List<Choices>], ids: Map<Size, MachineId>) -> List<Size> {
  var path = List<Size>(), at = start
  while not path.has(at) {
    path.push(at)
    at = first_unnumbered(needs[at], ids) else panic("it would have an id")
  }

  path[path.find(at) else panic("the loop found it")..]
}

fn circle_fault(circle: [Size], rows: [Row], needs: [List<Choices>]) -> Faults {
  first = rows[circle[0]]
  names = circle.map(row => "{rows[row].machine.name} needs ").join("")

  // A circle is refused even if another choice leads out of it, but then its machines might have
  // gone inside, so the message can't say that they never could.
  verdict = if is_inescapable(circle, needs) {
    "so it could never go inside"
  } else {
    "which is a circle. No choice may lead round in one"
  }

  fault(first.line, "{names}{first.machine.name}, {verdict}.")
}

// Whether each row has a need whose only choice is the next row in the circle.
fn is_inescapable(circle: [Size], needs: [List<Choices>]) -> Bool {
  for step, row in circle {
    next = circle[(step + 1) % circle.size]
    if not needs[row].has([next]) { return false }
  }

  true
}
