// Reads a manifest from CSV, or from cells that were copied out of a spreadsheet.
import csv
import unicode
import ./manifest { CartSize, Machine, MachineId, Manifest, tags_are_distinct }
import ./slots { Span }
import ./tags

pub const sample_text: Str = embed "sample.csv"
pub const usual_cart_size: CartSize = 4

pub data Problem { line: Size, message: Text }
pub type Reading = usable(Manifest) | faulty(List<Problem>)

data Faults { problems: List<Problem> }

// A machine as it was written, before the names of its needs have been looked up. `after_needs` is
// the next cell, if a need could have slipped into it unnoticed.
data Row { line: Size, machine: Machine, needs: List<Text>, after_needs: Text? }

// The rows that are a need's choices.
type Choices = List<Size>

table Column | is_required: Bool | headings: Str {
  tag        | true              | "TAG ASSETTAG ASSET"
  host       | true              | "NAME HOSTNAME HOST"
  rack       | true              | "RACK"
  slot       | true              | "SLOT U POSITION"
  needs      | true              | "NEEDS DEPENDSON DEPENDENCIES"
  services   | false             | "SERVICES SERVICE"
}

pub fn sample() -> Manifest {
  :usable(manifest) = parse(sample_text, usual_cart_size) else panic("the sample is faulty")
  manifest
}

pub fn parse(text: Str, cart_size: CartSize) -> Reading {
  // This isn't a rule of every Manifest, since an older save that breaks it still has to open.
  claim if result is :usable(manifest) { have_their_own_units(manifest.machines) }

  machines = read_machines(text) catch e {
    return match e {
      Faults(faults) => :faulty(faults.problems.sorted_by(problem => problem.line))
      csv.ParseError(error) =>
        :faulty([Problem { line: error.line, message: "This isn't CSV: {error.kind.message()}." }])
    }
  }

  :usable(Manifest.from_ordered(machines, cart_size) else panic("they were checked and ordered"))
}

// Returns the separator that the text uses, or a tab if it has none yet. The first line that has
// one decides, since a half-typed row can throw off a guess at the whole text.
pub fn separator_to_type(text: Str) -> csv.Separator {
  for line in text.lines() {
    separator = csv.guess_separator(line)
    if line.has(separator) { return separator }
  }

  '\t'
}

spec fn have_their_own_units(machines: [Machine]) -> Bool {
  every id, machine in machines {
    every other_id, other in machines { id == other_id or not collide(machine, other) }
  }
}

spec fn collide(machine: Machine, other: Machine) -> Bool {
  machine.rack == other.rack and slots.share_a_unit(machine.slot, other.slot)
}

fn read_machines(text: Str) -> List<Machine> {
  // A shared tag is reported as a problem, so it never gets as far as Manifest.from_ordered.
  claim if succeeds { tags_are_distinct(result) }
  claim if succeeds { have_their_own_units(result) }

  rows = read_rows(text)
  refuse_any(rows.flat_map(blanks) + repeats(rows) + shared_slots(rows) + slipped_needs(rows))
  needs = look_up_needs(rows)
  ids = number_in_order(rows, needs)
  machines = ids.map((at, _) => Machine {
    ..rows[at].machine,
    needs: needs[at].map(need => need.map(choice => ids.get(choice) else panic("it's numbered"))),
  })

  // The machines are just the rows in another order, so what was checked of those holds of these.
  prove every id, machine in machines {
    listed = rows[ids.keys()[id]].machine
    machine.rack == listed.rack and machine.slot == listed.slot
  }

  machines
}

fn refuse_any(problems: List<Problem>) {
  if not problems.is_empty() { fail Faults { problems } }
}

fn fault(line: Size, message: Str) -> Faults { Faults { problems: [Problem { line, message }] } }

fn read_rows(text: Str) -> List<Row> {
  separator = csv.guess_separator(text)
  repaired = csv.repair(text, separator, csv.Leniency { quotes: :allow_bare })
  var reader = csv.reader(repaired, separator)
  if not reader.next() {
    fail fault(1, "Paste a heading row, and then a row for each machine.")
  }

  refuse_swallowed_rows(reader.row, reader.line, separator)
  width = reader.row.size
  columns = find_columns(reader.row, reader.line)

  var rows = List<Row>()
  while reader.next() {
    refuse_swallowed_rows(reader.row, reader.line, separator)
    if reader.row.all(cell => cell.is_blank()) { continue }

    // Even a blank extra cell counts, since it may be the only sign that a list has been split.
    if reader.row.size > width {
      advice = if separator == ',' {
        "Put ; between a list's items"
      } else {
        "Put a list in quotes"
      }

      fail fault(reader.line, "This has more cells than the heading. {advice}.")
    }

    rows.push(row_from(reader.row, columns, reader.line))
  }

  if rows.is_empty() { fail fault(1, "There are no machines under the heading.") }
  rows
}

// Two stray quotes, such as ditto marks, make one cell of all that's between them. If that takes in
// a row, it has the row's separators and a line break.
fn refuse_swallowed_rows(cells: [Text], first_line: Size, separator: csv.Separator) {
  at = cells.find_where(it => it.has(separator) and (it.has('\n') or it.has('\r'))) else return
  line = first_line + cells[..at].sum(earlier => earlier.bytes.count(byte => byte == '\n'))
  message = "A quoted cell starts here that holds both a line break and a separator, "
    + "so it may have swallowed a row. Remove the stray quote, or the line break."
  fail fault(line, message)
}

// The needs column is required even if it's empty, since a misspelled heading would otherwise send
// every machine straight inside.
fn find_columns(headings: [Text], line: Size) -> Map<Column, Size> {
  if headings.filter(heading => looks_like_needs(heading)) is [first, second, ..] {
    both = "“{unicode.trim(first)}” and “{unicode.trim(second)}”"
    advice = "Put all the needs in one column, and remove or rename the other."
    fail fault(line, "The headings {both} both look like needs. {advice}")
  }

  var columns = Map<Column, Size>()
  for column in Column.all {
    if headings.count(heading => column.is_headed(heading)) > 1 {
      fail fault(line, "The heading has more than one “{column.title()}” column.")
    }

    if headings.find_where(heading => column.is_headed(heading)) is some(at) {
      columns[column] = at
    } else if column.is_required {
      fail fault(line, "The heading has no “{column.title()}” column.")
    }
  }

  columns
}

fn looks_like_needs(heading: Str) -> Bool {
  words = unicode.trim(heading).lower_ascii()
  Column.needs.is_headed(heading) or words.starts_with("need") or words.starts_with("depend")
}

fn Column.title(self) -> Text { @headings.cut(' ').0.lower_ascii() }

fn Column.is_headed(self, heading: Str) -> Bool {
  @headings.split(' ').any(known => known == tags.plain(heading))
}

fn row_from(cells: [Text], columns: Map<Column, Size>, line: Size) -> Row {
  machine = Machine {
    tag: cell(cells, columns, :tag),
    name: cell(cells, columns, :host),
    rack: unicode.upper(cell(cells, columns, :rack)),
    slot: unicode.upper(cell(cells, columns, :slot)),
    services: items(cell(cells, columns, :services)),
  }

  needs = items(cell(cells, columns, :needs))
  Row { line, machine, needs, after_needs: free_cell_after_needs(cells, columns) }
}

// Returns none if that cell is blank, or is the machine's tag, name, rack or slot.
fn free_cell_after_needs(cells: [Text], columns: Map<Column, Size>) -> Text? {
  next = columns[:needs] + 1
  if columns.any((column, at) => at == next and column != :services) { return none }
  written = unicode.trim(try cells.get(next))
  if written.is_empty() { none } else { written }
}

// A row may leave off its last cells.
fn cell(cells: [Text], columns: Map<Column, Size>, column: Column) -> Text {
  at = columns.get(column) else return ""
  unicode.trim(cells.get(at) else return "")
}

fn items(list: Str) -> List<Text> {
  joined = list.replace(",", ";").replace("\n", ";")
  joined.split(';').list().map(item => "{unicode.trim(item)}").filter(item => not item.is_empty())
}

// A blank choice is kept, so that it can be refused.
fn choices_in(need: Str) -> List<Text> {
  need.split('|').list().map(choice => "{unicode.trim(choice)}")
}

fn blanks(row: Row) -> List<Problem> {
  machine = row.machine
  cells: List<(Text, Text)> = [
    ("tag", tags.plain(machine.tag)),
    ("name", machine.name),
    ("rack", machine.rack),
    ("slot", machine.slot),
  ]
  cells
    .filter(((_, value)) => value.is_empty())
    .map(((title, _)) => Problem { line: row.line, message: "This machine has no {title}." })
}

fn repeats(rows: [Row]) -> List<Problem> {
  spec are_filled = every row in rows { blanks(row).is_empty() }
  claim if are_filled and result.is_empty() { have_distinct_tags(rows) }

  var problems = List<Problem>(), first_rows = Map<Text, Size>()
  for at, row in rows {
    invariant if are_filled and problems.is_empty() { own_their_tags(rows[..at], first_rows) }

    if not blanks(row).is_empty() { continue }
    for seen, (identity, wording) in identities(row.machine) {
      invariant if are_filled and problems.is_empty() {
        own_their_tags(rows[..at + min(seen, 1)], first_rows)
      }

      first = first_rows.get_or_insert(identity, at)
      if first == at { continue }
      first_line = rows[first].line
      problems.push(Problem { line: row.line, message: "{wording} is on line {first_line} too." })
    }
  }

  problems
}

spec fn have_distinct_tags(rows: [Row]) -> Bool {
  every later in 0..rows.size {
    every earlier in 0..later { not rows[earlier].machine.has_tag_of(rows[later].machine) }
  }
}

spec fn own_their_tags(rows: [Row], first_rows: Map<Text, Size>) -> Bool {
  every at, row in rows { first_rows.get("tag {tags.plain(row.machine.tag)}") == at }
}

// What no two machines may share, each as it's compared and as it's worded.
fn identities(machine: Machine) -> List<(Text, Text)> {
  [
    ("tag {tags.plain(machine.tag)}", "The tag {machine.tag}"),
    ("name {unicode.name_key(machine.name)}", "The name {machine.name}"),
  ]
}

fn shared_slots(rows: [Row]) -> List<Problem> {
  spec are_filled = every row in rows { blanks(row).is_empty() }
  claim if are_filled and result.is_empty() { are_apart(rows) }

  spans = rows.map(row => slots.span_of(row.machine.slot))
  var problems = List<Problem>()
  for at, row in rows {
    if not blanks(row).is_empty() { continue }
    earlier = rows[first_clash(rows, spans, at) else continue]
    clash = if earlier.machine.slot == row.machine.slot {
      "is on line {earlier.line} too"
    } else {
      "overlaps slot {earlier.machine.slot} on line {earlier.line}"
    }

    position = "Rack {row.machine.rack}, slot {row.machine.slot}"
    problems.push(Problem { line: row.line, message: "{position} {clash}." })
  }

  problems
}

// Finds the first row before `at` that has its label, or one of its units, in the same rack.
fn first_clash(rows: [Row], spans: [Span?], at: Size) -> Size? {
  require at < rows.size and spans.size == rows.size
  proved require every index, row in rows { spans[index] == slots.span_of(row.machine.slot) }
  claim if result is none {
    every earlier in 0..at { not collide(rows[at].machine, rows[earlier].machine) }
  }

  machine = rows[at].machine
  for earlier in 0..at {
    other = rows[earlier].machine
    if other.rack != machine.rack { continue }
    if other.slot == machine.slot { return earlier }
    if spans[at] is some(span) and spans[earlier] is some(taken) and span.overlaps(taken) {
      return earlier
    }
  }

  none
}

spec fn are_apart(rows: [Row]) -> Bool {
  every at, row in rows {
    every other_at, other in rows { at == other_at or not collide(row.machine, other.machine) }
  }
}

// Capitals count here, so that the service DNS can run beside a machine called dns.
fn slipped_needs(rows: [Row]) -> List<Problem> {
  var lines_with = Map<Text, List<Size>>()
  for row in rows {
    lines_with.get_or_insert(unicode.nfc(row.machine.name), []).push(row.line)
    lines_with.get_or_insert(unicode.nfc(row.machine.tag), []).push(row.line)
  }

  rows.filter_map(row => {
    written = try row.after_needs
    is_one_machine = lines_with.has(unicode.nfc(written))
    choices: List<Text> = if is_one_machine { [written] } else { choices_in(written) }
    var lines = List<Size>()
    for choice in choices { lines.extend(try lines_with.get(unicode.nfc(choice))) }
    if lines.all(line => line == row.line) { return none }

    all_needs = (row.needs + [written]).join("; ")
    kind = if is_one_machine { "a machine" } else { "a choice of machines" }
    message = "“{written}” is {kind}, but it's in the cell after {row.machine.name}'s needs. "
      + "If it's a need, move it into the needs, as in \"{all_needs}\". "
      + "If it isn't, reword it, as in \"{written} service\", "
      + "or move its column away from the needs."
    Problem { line: row.line, message }
  })
}

// Returns the needs of each row. A choice may be a name or a whole tag.
fn look_up_needs(rows: [Row]) -> List<List<Choices>> {
  var by_name = Map<Text, Size>(), by_tag = Map<Text, Size>()
  for at, row in rows {
    by_name[unicode.name_key(row.machine.name)] = at
    by_tag[tags.plain(row.machine.tag)] = at
  }

  var needs = List.filled(rows.size, List<Choices>()), problems = List<Problem>()
  for at, row in rows {
    for need in row.needs {
      written = choices_in(need)
      if written.has("") { problems.push(blank_choice(row, need)) }

      var choices: Choices = []
      for choice in written.filter(it => not it.is_empty()) {
        match (by_name.get(unicode.name_key(choice)), by_tag.get(tags.plain(choice))) {
          (some(named), some(tagged)) if named != tagged =>
            problems.push(ambiguous_need(row, choice, rows[named].machine, rows[tagged].machine))
          (none, some(found)) if may_be_a_list(choice, rows[found].machine.tag, by_tag) => {
            advice = "Put ; between them, or write {rows[found].machine.tag} if that's meant."
            problems.push(Problem {
              line: row.line,
              message: "{row.machine.name} needs “{choice}”. {advice}",
            })
          }
          (none, some(found)) if foreign_mark(choice, rows[found].machine.tag) is some(mark) =>
            problems.push(marked_need(row, choice, rows[found].machine.tag, mark))
          (some(found), _) | (none, some(found)) => if not choices.has(found) {
            choices.push(found)
          }
          (none, none) => problems.push(Problem {
            line: row.line,
            message: "{row.machine.name} needs “{choice}”, which isn't on the manifest.",
          })
        }
      }

      if not needs[at].any(other => are_same_choices(other, choices)) { needs[at].push(choices) }
    }
  }

  refuse_any(problems)
  needs
}

fn are_same_choices(one: Choices, other: Choices) -> Bool {
  one.size == other.size and one.all(choice => other.has(choice))
}

fn blank_choice(row: Row, need: Str) -> Problem {
  advice = "Put a machine on each side of the |, or remove it."
  Problem {
    line: row.line,
    message: "{row.machine.name} needs “{need}”, with a blank choice. {advice}",
  }
}

fn ambiguous_need(row: Row, need: Str, named: Machine, tagged: Machine) -> Problem {
  message = "{row.machine.name} needs “{need}”, which is the name of {named.name} ({named.tag}) "
    + "and the tag of {tagged.name} ({tagged.tag}). "
    + "Write {named.tag} or {tagged.name}, whichever is meant, or rename {named.name}."
  Problem { line: row.line, message }
}

// A mark that the tag lacks may be the start of a list, as in [13, 11], which a comma has split.
fn foreign_mark(need: Str, matched_tag: Str) -> Char? {
  tags.marks(need).first_where(mark => not tags.marks(matched_tag).has(mark))
}

fn marked_need(row: Row, need: Str, tag: Str, mark: Char) -> Problem {
  message = "{row.machine.name} needs “{need}”, but the tag {tag} has no {mark} in it. "
    + "Remove that, and put ; between a list's items."
  Problem { line: row.line, message }
}

// Punctuation is ignored in a tag, so “1 2” matches 12 even if it's meant as the tags 1 and 2.
fn may_be_a_list(need: Str, matched_tag: Str, by_tag: Map<Text, Size>) -> Bool {
  if unicode.equals_no_case(need, matched_tag) { return false }
  for (at, character) in unicode.char_indices(need) {
    if not tags.plain("{character}").is_empty() { continue }
    if by_tag.has(tags.plain(need[..at])) and not tags.plain(need[at..]).is_empty() { return true }
  }

  false
}

// Gives each row an id that's higher than those of all its choices. The map is in order of id.
fn number_in_order(rows: [Row], needs: [List<Choices>]) -> Map<Size, MachineId> {
  var ids = Map<Size, MachineId>()
  loop {
    numbered = ids.size
    var stuck: Size? = none
    for at, row_needs in needs {
      if ids.has(at) { continue }
      if first_unnumbered(row_needs, ids) is none { ids[at] = ids.size } else { stuck = at }
    }

    start = stuck else return ids
    if ids.size == numbered { fail circle_fault(rows, needs, ids, start) }
  }
}

fn first_unnumbered(needs: [Choices], ids: Map<Size, MachineId>) -> Size? {
  for need in needs {
    if need.first_where(choice => not ids.has(choice)) is some(choice) { return choice }
  }

  none
}

// Every row that's left needs another that's left, so following them has to come round.
fn circle_fault(
  rows: [Row],
  needs: [List<Choices>],
  ids: Map<Size, MachineId>,
  start: Size,
) -> Faults {
  var path = List<Size>(), at = start
  while not path.has(at) {
    path.push(at)
    at = first_unnumbered(needs[at], ids) else panic("it would have an id")
  }

  circle = path[path.find(at) else panic("the loop found it")..]
  names = circle.map(row => "{rows[row].machine.name} needs ").join("")
  var verdict = "so it could never go inside"
  for step, row in circle {
    if not needs[row].has([circle[(step + 1) % circle.size]]) {
      verdict = "which is a circle. No choice may lead round in one"
    }
  }

  fault(rows[at].line, "{names}{rows[at].machine.name}, {verdict}.")
}
