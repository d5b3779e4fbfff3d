// Finds blanks, repeats, shared slots and needs that have slipped into the next cell.
part of manifest_text

fn blanks(row: Row) -> List<Problem> {
  machine = row.machine
  cells: List<(Text, Text)> = [
    ("tag", tags.plain(machine.tag)),
    ("name", machine.name),
    ("rack", machine.rack),
    ("slot", machine.slot),
  ]
  cells
    .filter(((_, value)) => value.is_empty())
    .map(((title, _)) => Problem { line: row.line, message: "This machine has no {title}." })
}

fn repeats(rows: [Row]) -> List<Problem> {
  spec are_filled = every row in rows { blanks(row).is_empty() }
  claim if are_filled and result.is_empty() { have_distinct_tags(rows) }

  var first_with_tag = Map<Text, Size>(), first_with_name = Map<Text, Size>()
  var problems = List<Problem>()
  for at, row in rows {
    invariant if are_filled and problems.is_empty() { own_their_tags(rows[..at], first_with_tag) }

    if not blanks(row).is_empty() { continue }
    (tag, name) = (row.machine.tag, row.machine.name)
    tag_owner = first_with_tag.get_or_insert(tags.plain(tag), at)
    if tag_owner != at {
      problems.push(repeated("The tag {tag}", row, rows[tag_owner]))
    }

    name_owner = first_with_name.get_or_insert(unicode.name_key(name), at)
    if name_owner != at {
      problems.push(repeated("The name {name}", row, rows[name_owner]))
    }
  }

  problems
}

fn repeated(what: Str, row: Row, first: Row) -> Problem {
  Problem { line: row.line, message: "{what} is on line {first.line} too." }
}

spec fn have_distinct_tags(rows: [Row]) -> Bool {
  every later in 0..rows.size {
    every earlier in 0..later { not rows[earlier].machine.has_tag_of(rows[later].machine) }
  }
}

spec fn own_their_tags(rows: [Row], first_with_tag: Map<Text, Size>) -> Bool {
  every at, row in rows { first_with_tag.get(tags.plain(row.machine.tag)) == at }
}

fn shared_slots(rows: [Row]) -> List<Problem> {
  spec are_filled = every row in rows { blanks(row).is_empty() }
  claim if are_filled and result.is_empty() { are_apart(rows) }

  spans = rows.map(row => slots.span_of(row.machine.slot))
  var problems = List<Problem>()
  for at, row in rows {
    if not blanks(row).is_empty() { continue }
    earlier = rows[first_clash(rows, spans, at) else continue]
    clash = if earlier.machine.slot == row.machine.slot {
      "is on line {earlier.line} too"
    } else {
      "overlaps slot {earlier.machine.slot} on line {earlier.line}"
    }

    position = "Rack {row.machine.rack}, slot {row.machine.slot}"
    problems.push(Problem { line: row.line, message: "{position} {clash}." })
  }

  problems
}

// Finds the first row before `at` that has its label, or one of its units, in the same rack.
fn first_clash(rows: [Row], spans: [Span?], at: Size) -> Size? {
  require at < rows.size and spans.size == rows.size
  proved require every index, row in rows { spans[index] == slots.span_of(row.machine.slot) }
  claim if result is none {
    every earlier in 0..at { not collide(rows[at].machine, rows[earlier].machine) }
  }

  machine = rows[at].machine
  for earlier in 0..at {
    other = rows[earlier].machine
    if other.rack != machine.rack { continue }
    if other.slot == machine.slot { return earlier }
    if spans[at] is some(span) and spans[earlier] is some(taken) and span.overlaps(taken) {
      return earlier
    }
  }

  none
}

spec fn are_apart(rows: [Row]) -> Bool {
  every at, row in rows {
    every other_at, other in rows { at == other_at or not collide(row.machine, other.machine) }
  }
}

// Capitals count here, so that the service DNS can run beside a machine called dns.
fn slipped_needs(rows: [Row]) -> List<Problem> {
  var lines_with = Map<Text, List<Size>>()
  for row in rows {
    lines_with.get_or_insert(unicode.nfc(row.machine.name), []).push(row.line)
    lines_with.get_or_insert(unicode.nfc(row.machine.tag), []).push(row.line)
  }

  rows.filter_map(row => {
    written = try row.after_needs
    is_one_machine = lines_with.has(unicode.nfc(written))
    choices: List<Text> = if is_one_machine { [written] } else { choices_in(written) }
    var lines = List<Size>()
    for choice in choices { lines.extend(try lines_with.get(unicode.nfc(choice))) }
    if lines.all(line => line == row.line) { return none }

    all_needs = (row.needs + [written]).join("; ")
    kind = if is_one_machine { "a machine" } else { "a choice of machines" }
    message = "“{written}” is {kind}, but it's in the cell after {row.machine.name}'s needs. "
      + "If it's a need, move it into the needs, as in \"{all_needs}\". "
      + "If it isn't, reword it, as in \"{written} service\", "
      + "or move its column away from the needs."
    Problem { line: row.line, message }
  })
}
