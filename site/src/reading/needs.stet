// Looks up the machines that each row's needs name.
part of manifest_text

// The rows that are a need's choices.
type Choices = List<Size>

// A blank choice is kept, so that it can be refused.
fn choices_in(need: Str) -> List<Text> {
  need.split('|').list().map(choice => "{unicode.trim(choice)}")
}

// Returns the needs of each row. A choice may be a name or a whole tag.
fn look_up_needs(rows: [Row]) -> List<List<Choices>> {
  var by_name = Map<Text, Size>(), by_tag = Map<Text, Size>()
  for at, row in rows {
    by_name[unicode.name_key(row.machine.name)] = at
    by_tag[tags.plain(row.machine.tag)] = at
  }

  var needs = List.filled(rows.size, List<Choices>()), problems = List<Problem>()
  for at, row in rows {
    for need in row.needs {
      written = choices_in(need)
      if written.has("") { problems.push(blank_choice(row, need)) }

      var choices: Choices = []
      for choice in written.filter(it => not it.is_empty()) {
        match (by_name.get(unicode.name_key(choice)), by_tag.get(tags.plain(choice))) {
          (some(named), some(tagged)) if named != tagged =>
            problems.push(ambiguous_need(row, choice, rows[named].machine, rows[tagged].machine))
          (none, some(found)) if may_be_a_list(choice, rows[found].machine.tag, by_tag) => {
            advice = "Put ; between them, or write {rows[found].machine.tag} if that's meant."
            problems.push(Problem {
              line: row.line,
              message: "{row.machine.name} needs “{choice}”. {advice}",
            })
          }
          (none, some(found)) if foreign_mark(choice, rows[found].machine.tag) is some(mark) =>
            problems.push(marked_need(row, choice, rows[found].machine.tag, mark))
          (some(found), _) | (none, some(found)) => if not choices.has(found) {
            choices.push(found)
          }
          (none, none) => problems.push(Problem {
            line: row.line,
            message: "{row.machine.name} needs “{choice}”, which isn't on the manifest.",
          })
        }
      }

      if not needs[at].any(other => are_same_choices(other, choices)) { needs[at].push(choices) }
    }
  }

  refuse_any(problems)
  needs
}

fn are_same_choices(one: Choices, other: Choices) -> Bool {
  one.size == other.size and one.all(choice => other.has(choice))
}

fn blank_choice(row: Row, need: Str) -> Problem {
  advice = "Put a machine on each side of the |, or remove it."
  Problem {
    line: row.line,
    message: "{row.machine.name} needs “{need}”, with a blank choice. {advice}",
  }
}

fn ambiguous_need(row: Row, need: Str, named: Machine, tagged: Machine) -> Problem {
  message = "{row.machine.name} needs “{need}”, which is the name of {named.name} ({named.tag}) "
    + "and the tag of {tagged.name} ({tagged.tag}). "
    + "Write {named.tag} or {tagged.name}, whichever is meant, or rename {named.name}."
  Problem { line: row.line, message }
}

// A mark that the tag lacks may be the start of a list, as in [13, 11], which a comma has split.
fn foreign_mark(need: Str, matched_tag: Str) -> Char? {
  tags.marks(need).first_where(mark => not tags.marks(matched_tag).has(mark))
}

fn marked_need(row: Row, need: Str, tag: Str, mark: Char) -> Problem {
  message = "{row.machine.name} needs “{need}”, but the tag {tag} has no {mark} in it. "
    + "Remove that, and put ; between a list's items."
  Problem { line: row.line, message }
}

// Punctuation is ignored in a tag, so “1 2” matches 12 even if it's meant as the tags 1 and 2.
fn may_be_a_list(need: Str, matched_tag: Str, by_tag: Map<Text, Size>) -> Bool {
  if unicode.equals_no_case(need, matched_tag) { return false }
  for (at, character) in unicode.char_indices(need) {
    if not tags.plain("{character}").is_empty() { continue }
    if by_tag.has(tags.plain(need[..at])) and not tags.plain(need[at..]).is_empty() { return true }
  }

  false
}
