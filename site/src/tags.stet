// How what someone types is compared with an asset tag.
import unicode

// Every key starts with this mark. Typing it says "this is the whole tag", which is the only way to
// tell the tag 17 from the end of 117.
pub const whole_mark = "="

// It looks like a dash, though Unicode counts it as a symbol.
const minus_sign: Char = '\u{2212}'

// Returns just the letters and digits, in upper case, since nobody agrees where the dashes go.
// A saved move is checked by this as it's read, so a change here could keep one from opening.
pub fn plain(text: Str) -> Text {
  claim never panics
  claim terminates

  var kept = ""
  for character in folded(text).chars {
    if is_letter_or_digit(character) { kept.push_char(character) }
  }

  kept
}

// The form of a tag that endings are compared with.
pub fn key_of(tag: Str) -> Text { "{whole_mark}{plain(tag)}" }

// Returns what a key has to end with to match, or none if no letter or digit was typed.
pub fn ending_of(typed: Str) -> Text? {
  ending = plain(typed)
  if ending.is_empty() { return none }
  if unicode.trim(typed).starts_with(whole_mark) { key_of(typed) } else { ending }
}

// Returns what `plain` leaves out, apart from spaces and dashes.
pub fn marks(text: Str) -> List<Char> { folded(text).chars.list().filter(is_mark) }

// The same for what's typed, where a leading = isn't a mark.
pub fn typed_marks(typed: Str) -> List<Char> {
  marks(unicode.trim(typed).strip_prefix(whole_mark) else typed)
}

// Case makes no difference, and nor does the way that an accent is encoded.
fn folded(text: Str) -> Text { unicode.nfc(unicode.upper(text)) }

fn is_letter_or_digit(character: Char) -> Bool {
  unicode.is_letter(character) or unicode.is_digit(character)
}

fn is_mark(character: Char) -> Bool {
  not is_letter_or_digit(character) and not is_dash(character) and not "{character}".is_blank()
}

fn is_dash(character: Char) -> Bool {
  unicode.category(character) == :dash_punctuation or character == minus_sign
}

expect key_of("at-40 7b") == "=AT407B"
expect key_of("kö–12") == "=KÖ12"
expect ending_of(" 0-7b") == "07B"
expect ending_of("=17") == "=17"
expect ending_of("= -") is none
expect marks("b#1 –2\u{a0}−ko\u{308}_") == ['#', '_']
expect typed_marks(" =1=7") == ['=']
