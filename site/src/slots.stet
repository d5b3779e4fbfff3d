// Which units of a rack a slot stands for.
import unicode

// A whole number of any length. It has no leading zeros, so the longer of two is the higher.
pub data Unit { length: Size, digits: Text }
Unit is Ordered

// Every unit from one end to the other, in either order.
pub data Span { from: Unit, to: Unit }

fn Span.has(self, unit: Unit) -> Bool { @from <= unit <= @to or @to <= unit <= @from }

pub fn Span.overlaps(self, other: Span) -> Bool {
  claim result == any unit: Unit { @has(unit) and other.has(unit) }

  @has(other.from) or @has(other.to) or other.has(@from)
}

// Reads a slot such as 4, U04 or 10-13, in capitals. Returns none for a label, such as 12A.
pub fn span_of(slot: Str) -> Span? {
  (first, last) = slot.cut('-')
  Span { from: try unit_of(first), to: try unit_of(last else first) }
}

fn unit_of(written: Str) -> Unit? {
  number = unicode.trim(written).trim_prefix("U")
  if number.is_empty() or not number.bytes.all(byte => byte.is_digit()) { return none }
  digits = number.trim_start_chars(ascii_set("0"))
  Unit { length: digits.size, digits }
}

pub spec fn share_a_unit(slot: Str, other: Str) -> Bool {
  span_of(slot) is some(span)
    and span_of(other) is some(other_span)
    and any unit: Unit { span.has(unit) and other_span.has(unit) }
}
