// Looks up the machines that each row's needs name.
part of manifest_text

// The rows that are a need's choices.
type Choices = List<Size>

// Finds a row by its machine's name or whole tag, each in the form that's compared.
data Directory { rows: [Row], by_name: Map<Text, Size> = Map(), by_tag: Map<Text, Size> = Map() }

// What a choice, as it's written, comes to.
type Meaning = row(Size) | refused(Refusal)

type Refusal =
  | blank_choice
  | unknown
  | name_and_tag(named: Machine, tagged: Machine)
  | tags_run_together(tag: Text)
  | foreign_mark(tag: Text, mark: Char)

// Returns the needs of each row.
fn look_up_needs(rows: [Row]) -> List<List<Choices>> {
  directory = Directory(rows)
  var needs = List.filled(rows.size, List<Choices>()), problems = List<Problem>()
  for at, row in rows {
    for need in row.needs {
      choices = directory.choices_of(need, row, edit problems)
      if not needs[at].any(other => are_same_choices(other, choices)) { needs[at].push(choices) }
    }
  }

  refuse_any(problems)
  needs
}

// A blank choice is kept, so that it can be refused.
fn choices_in(need: Str) -> List<Text> {
  need.split('|').list().map(choice => "{unicode.trim(choice)}")
}

fn are_same_choices(one: Choices, other: Choices) -> Bool {
  one.size == other.size and one.all(choice => other.has(choice))
}

fn Directory.new(rows: [Row]) -> Directory {
  var directory = Directory { rows }
  for at, row in rows {
    directory.by_name[unicode.name_key(row.machine.name)] = at
    directory.by_tag[tags.plain(row.machine.tag)] = at
  }

  directory
}

// Returns each of the need's choices once, and adds a problem for any that's refused.
fn Directory.choices_of(self, need: Str, row: Row, edit problems: List<Problem>) -> Choices {
  written = choices_in(need)
  if written.has("") { problems.push(refused_need(row, need, :blank_choice)) }

  var choices: Choices = []
  for choice in written.filter(it => not it.is_empty()) {
    match @meaning_of(choice) {
      :row(found) => if not choices.has(found) { choices.push(found) }
      :refused(refusal) => problems.push(refused_need(row, choice, refusal))
    }
  }

  choices
}

fn Directory.meaning_of(self, choice: Str) -> Meaning {
  match (@by_name.get(unicode.name_key(choice)), @by_tag.get(tags.plain(choice))) {
    (none, none) => :refused(:unknown)
    (some(named), some(tagged)) if named != tagged =>
      :refused(:name_and_tag(@rows[named].machine, @rows[tagged].machine))
    (some(named), _) => :row(named)
    (none, some(tagged)) => match @doubt_about(choice, @rows[tagged].machine.tag) {
      some(refusal) => :refused(refusal)
      none => :row(tagged)
    }
  }
}

// The choice has the same letters and digits as the tag, but the rest of it may show that a list
// was meant.
fn Directory.doubt_about(self, choice: Str, tag: Str) -> Refusal? {
  if @may_be_a_list(choice, tag) { return Refusal.tags_run_together(tag) }

  // A mark that the tag lacks may be the start of a list, as in [13, 11], which a comma has split.
  mark = try tags.marks(choice).first_where(it => not tags.marks(tag).has(it))
  Refusal.foreign_mark(tag, mark)
}

// Whether the choice starts with a whole tag, and goes on after a space, a dash or a mark. So “1 2”
// and “1/2” may be meant as the tags 1 and 2, though their digits are those of 12.
fn Directory.may_be_a_list(self, choice: Str, tag: Str) -> Bool {
  if unicode.equals_no_case(choice, tag) { return false }
  for (at, character) in unicode.char_indices(choice) {
    if not tags.plain("{character}").is_empty() { continue }
    if @by_tag.has(tags.plain(choice[..at])) and not tags.plain(choice[at..]).is_empty() {
      return true
    }
  }

  false
}

fn refused_need(row: Row, written: Str, refusal: Refusal) -> Problem {
  quoted = "{row.machine.name} needs “{written}”"
  message = match refusal {
    :blank_choice =>
      "{quoted}, with a blank choice. Put a machine on each side of the |, or remove it."
    :unknown => "{quoted}, which isn't on the manifest."
    :name_and_tag(named, tagged) => "{quoted}, which is the name of {named.name} ({named.tag}) "
      + "and the tag of {tagged.name} ({tagged.tag}). "
      + "Write {named.tag} or {tagged.name}, whichever is meant, or rename {named.name}."
    :tags_run_together(tag) => "{quoted}. Put ; between them, or write {tag} if that's meant."
    :foreign_mark(tag, mark) => "{quoted}, but the tag {tag} has no {mark} in it. "
      + "Remove that, and put ; between a list's items."
  }

  Problem { line: row.line, message }
}
