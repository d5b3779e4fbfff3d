// Puts each machine after all that it needs, or finds the circle that prevents it.
part of manifest_text

// Gives each row an id that's higher than those of all its choices. The map is in order of id.
fn number_in_order(rows: [Row], needs: [List<Choices>]) -> Map<Size, MachineId> {
  var ids = Map<Size, MachineId>()
  loop {
    numbered = ids.size
    var stuck: Size? = none
    for at, row_needs in needs {
      if ids.has(at) { continue }
      if first_unnumbered(row_needs, ids) is none { ids[at] = ids.size } else { stuck = at }
    }

    start = stuck else return ids
    if ids.size == numbered { fail circle_fault(rows, needs, ids, start) }
  }
}

fn first_unnumbered(needs: [Choices], ids: Map<Size, MachineId>) -> Size? {
  for need in needs {
    if need.first_where(choice => not ids.has(choice)) is some(choice) { return choice }
  }

  none
}

// Every row that's left needs another that's left, so following them has to come round.
fn circle_fault(
  rows: [Row],
  needs: [List<Choices>],
  ids: Map<Size, MachineId>,
  start: Size,
) -> Faults {
  var path = List<Size>(), at = start
  while not path.has(at) {
    path.push(at)
    at = first_unnumbered(needs[at], ids) else panic("it would have an id")
  }

  circle = path[path.find(at) else panic("the loop found it")..]
  names = circle.map(row => "{rows[row].machine.name} needs ").join("")
  var verdict = "so it could never go inside"
  for step, row in circle {
    if not needs[row].has([circle[(step + 1) % circle.size]]) {
      verdict = "which is a circle. No choice may lead round in one"
    }
  }

  fault(rows[at].line, "{names}{rows[at].machine.name}, {verdict}.")
}
