fn tagged(tag: Str, needs: List<Need> = []) -> Machine {
  Machine { tag, name: tag, rack: "A", slot: tag, needs }
}

test "a machine has to come after all that it needs" {
  expect Manifest.from_ordered([tagged("1"), tagged("2", needs: [[0]])], 4) is not none
  expect Manifest.from_ordered([tagged("1", needs: [[1]]), tagged("2")], 4) is none
  expect Manifest.from_ordered([tagged("1", needs: [[0]])], 4) is none
}

test "a need has to have a choice, and a machine has to come after every one" {
  expect Manifest.from_ordered([tagged("1", needs: [[]])], 4) is none
  expect Manifest.from_ordered([tagged("1"), tagged("2", needs: [[0, 2]]), tagged("3")], 4) is none
}

test "a tag is found by its end, and not by its start or middle" {
  manifest = Manifest.from_ordered([tagged("17"), tagged("at-117"), tagged("1170")], 4)
    else panic("nothing needs anything")
  expect manifest.ending_with("17") == [0, 1]
  expect manifest.ending_with("T117") == [1]
  expect manifest.ending_with("=17") == [0]
  expect manifest.ending_with("AT") == []
}

test "any tag can be picked out, even if it's the end of another" (tag: Text) {
  ending = tags.ending_of("{tags.whole_mark}{tag}") else return
  manifest = Manifest.from_ordered([tagged("1{tag}"), tagged(tag), tagged("2={tag}")], 4)
    else panic("nothing needs anything")
  expect manifest.ending_with(ending) == [1]
}

test "a tag is found whether its accent is a character of its own or not" {
  manifest = Manifest.from_ordered([tagged(each("KÖ-12", "KO\u{308}-12")), tagged("SO-12")], 4)
    else panic("nothing needs anything")
  ending = tags.ending_of(each("ö12", "o\u{308}12")) else panic("it has digits")
  expect manifest.ending_with(ending) == [0]
}

test "a typed mark is ignored only if some tag has it, and is never a tag by itself" {
  mark = "{Char(u8(each(33..127)))}"
  if mark.bytes[0] is '0'..='9' | 'a'..='z' | 'A'..='Z' { return }
  other = each("B-5", "B#5", "B=5", "(B/5)")
  manifest =
    Manifest.from_ordered([tagged("94"), tagged(other)], 4) else panic("nothing needs anything")

  is_known = mark == "-" or other.contains(mark)
  for typed in ["94{mark}", "9{mark}4", "={mark}94"] {
    if is_known {
      expect manifest.search(typed).matches == [0]
    } else {
      expect manifest.search(typed).matches == []
    }
  }

  expect manifest.search("{mark}94").matches.is_empty() == not (is_known or mark == "=")
  expect manifest.search(mark).matches == [] and manifest.search(" {mark} {mark}").matches == []
}

test "any space or dash is ignored in what's typed" {
  manifest = Manifest.from_ordered([tagged("94")], 4) else panic("nothing needs anything")
  filler = each(" ", "\t", "\u{a0}", "\u{200b}", "-", "\u{2011}", "–", "—", "−")
  expect manifest.search("{filler}9{filler}4{filler}").matches == [0]
}
