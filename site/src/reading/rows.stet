// Turns the text into rows, by the headings of its columns.
part of manifest_text

// A machine as it was written, before the names of its needs have been looked up. `after_needs` is
// the next cell, if a need could have slipped into it unnoticed.
data Row { line: Size, machine: Machine, needs: List<Text>, after_needs: Text? }

table Column | is_required: Bool | headings: Str {
  tag        | true              | "TAG ASSETTAG ASSET"
  name       | true              | "NAME HOSTNAME HOST"
  rack       | true              | "RACK"
  slot       | true              | "SLOT U POSITION"
  needs      | true              | "NEEDS DEPENDSON DEPENDENCIES"
  services   | false             | "SERVICES SERVICE"
}

fn read_rows(text: Str) -> List<Row> {
  separator = csv.guess_separator(text)
  repaired = csv.repair(text, separator, csv.Leniency { quotes: :allow_bare })
  var reader = csv.reader(repaired, separator)
  if not reader.next() {
    fail fault(1, "Paste a heading row, and then a row for each machine.")
  }

  refuse_swallowed_rows(reader.row, reader.line, separator)
  width = reader.row.size
  columns = find_columns(reader.row, reader.line)

  var rows = List<Row>()
  while reader.next() {
    refuse_swallowed_rows(reader.row, reader.line, separator)
    if reader.row.all(cell => cell.is_blank()) { continue }

    // Even a blank extra cell counts, since it may be the only sign that a list has been split.
    if reader.row.size > width {
      advice = if separator == ',' {
        "Put ; between a list's items"
      } else {
        "Put a list in quotes"
      }

      fail fault(reader.line, "This has more cells than the heading. {advice}.")
    }

    rows.push(row_from(reader.row, columns, reader.line))
  }

  if rows.is_empty() { fail fault(1, "There are no machines under the heading.") }
  rows
}

// Two stray quotes, such as ditto marks, make one cell of all that's between them. If that takes in
// a row, it has the row's separators and a line break.
fn refuse_swallowed_rows(cells: [Text], first_line: Size, separator: csv.Separator) {
  at = cells.find_where(it => it.has(separator) and (it.has('\n') or it.has('\r'))) else return
  line = first_line + cells[..at].sum(earlier => earlier.bytes.count(byte => byte == '\n'))
  message = "A quoted cell starts here that holds both a line break and a separator, "
    + "so it may have swallowed a row. Remove the stray quote, or the line break."
  fail fault(line, message)
}

// The needs column is required even if it's empty, since a misspelled heading would otherwise send
// every machine straight inside.
fn find_columns(headings: [Text], line: Size) -> Map<Column, Size> {
  if headings.filter(heading => looks_like_needs(heading)) is [first, second, ..] {
    both = "“{unicode.trim(first)}” and “{unicode.trim(second)}”"
    advice = "Put all the needs in one column, and remove or rename the other."
    fail fault(line, "The headings {both} both look like needs. {advice}")
  }

  var columns = Map<Column, Size>()
  for column in Column.all {
    if headings.count(heading => column.is_headed(heading)) > 1 {
      fail fault(line, "The heading has more than one “{column.title()}” column.")
    }

    if headings.find_where(heading => column.is_headed(heading)) is some(at) {
      columns[column] = at
    } else if column.is_required {
      fail fault(line, "The heading has no “{column.title()}” column.")
    }
  }

  columns
}

fn looks_like_needs(heading: Str) -> Bool {
  words = unicode.trim(heading).lower_ascii()
  Column.needs.is_headed(heading) or words.starts_with("need") or words.starts_with("depend")
}

fn Column.title(self) -> Text { @headings.cut(' ').0.lower_ascii() }

fn Column.is_headed(self, heading: Str) -> Bool {
  @headings.split(' ').any(known => known == tags.plain(heading))
}

fn row_from(cells: [Text], columns: Map<Column, Size>, line: Size) -> Row {
  machine = Machine {
    tag: cell(cells, columns, :tag),
    name: cell(cells, columns, :name),
    rack: unicode.upper(cell(cells, columns, :rack)),
    slot: unicode.upper(cell(cells, columns, :slot)),
    services: items(cell(cells, columns, :services)),
  }

  needs = items(cell(cells, columns, :needs))
  Row { line, machine, needs, after_needs: free_cell_after_needs(cells, columns) }
}

// Returns none if that cell is blank, or is the machine's tag, name, rack or slot.
fn free_cell_after_needs(cells: [Text], columns: Map<Column, Size>) -> Text? {
  next = columns[:needs] + 1
  if columns.any((column, at) => at == next and column != :services) { return none }
  written = unicode.trim(try cells.get(next))
  if written.is_empty() { none } else { written }
}

// A row may leave off its last cells.
fn cell(cells: [Text], columns: Map<Column, Size>, column: Column) -> Text {
  at = columns.get(column) else return ""
  unicode.trim(cells.get(at) else return "")
}

fn items(list: Str) -> List<Text> {
  joined = list.replace(",", ";").replace("\n", ";")
  joined.split(';').list().map(item => "{unicode.trim(item)}").filter(item => not item.is_empty())
}
