// How what someone types is compared with an asset tag.
import unicode

// Every key starts with this mark. Typing it says "this is the whole tag", which is the only way to
// tell the tag 17 from the end of 117.
pub const whole_mark = "="

// Returns just the letters and digits, in upper case, since nobody agrees where the dashes go.
pub fn plain(text: Str) -> Text {
  claim never panics
  claim terminates

  var kept = ""
  for character in unicode.nfc(unicode.upper(text)).chars {
    if unicode.is_letter(character) or unicode.is_digit(character) { kept.push_char(character) }
  }

  kept
}

// The form of a tag that endings are compared with.
pub fn key_of(tag: Str) -> Text { "{whole_mark}{plain(tag)}" }

// Returns what a key has to end with to match, or none if no letter or digit was typed.
pub fn ending_of(typed: Str) -> Text? {
  ending = plain(typed)
  if ending.is_empty() { return none }
  if typed.trim().starts_with(whole_mark) { key_of(typed) } else { ending }
}

expect key_of("at-40 7b") == "=AT407B"
expect key_of("kö–12") == "=KÖ12"
expect ending_of(" 0-7b") == "07B"
expect ending_of("=17") == "=17"
expect ending_of("= -") is none
