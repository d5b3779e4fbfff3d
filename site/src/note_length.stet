// Keeps the sign's note to three lines, so that it leaves room for the headline.

const most_lines = 3

// Widths are in hundredths of the font's size. This is a line of .note in sign_view.css at 1366 by
// 768, less a scroll bar.
const line_width = 3650

// Each is at least as wide as in bold Helvetica or Arial. Counting letters wouldn't do, since a W
// is over three times as wide as an i.
table width_of(character: Char) -> Int {
  ' ' or '.' or ',' or '\'' or 'i' or 'j' or 'l' => 30
  '-' or 'f' or 'r' or 't'               => 41
  'm' or 'w' or 'M' or 'W' or '@' or '%' => 100
  'A'..='Z' or '&'                       => 78
  '!'..='~'                              => 62
  else                                   => 130
}

// A browser can break a line at a hyphen too, so it may need fewer.
fn lines_taken(note: Str) -> Int {
  var lines = 0, room = 0
  for word in note.words() {
    var width = 0
    for character in word.chars { width += width_of(character) }
    if width > room {
      new_lines = width.ceil_div(line_width)
      lines += new_lines
      room = new_lines * line_width
    }

    room -= width + width_of(' ')
  }

  lines
}

// The wordings go from the fullest to the briefest, which is used if none fits.
pub fn first_that_fits(wordings: [Text]) -> Text {
  require not wordings.is_empty()

  wordings.first_where(note => lines_taken(note) <= most_lines) else wordings[wordings.size - 1]
}

expect lines_taken("WWWWWWWWWWWW ".repeat(3)) == 2
expect lines_taken("iiiiiiiiiiii ".repeat(9)) == 1
expect lines_taken("a {"W".repeat(40)} b") == 3
