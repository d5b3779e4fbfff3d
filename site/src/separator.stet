// Picks what Tab types in a manifest's text.
import csv

// Returns the separator that the text uses, or a tab if it has none yet. The first line that has
// one decides, since a half-typed row can throw off a guess at the whole text.
pub fn to_type(text: Str) -> csv.Separator {
  for line in text.lines() {
    separator = csv.guess_separator(line)
    if line.has(separator) { return separator }
  }

  '\t'
}
