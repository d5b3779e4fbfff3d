import ../helpers { heading }

test "a name is the same whether its accent is a character of its own or not" {
  expect machines_in("{heading}1,bu\u{308}ro,A,1\n2,db,A,2,Büro")[1].needs == [[0]]
  expect problems_in("{heading}1,bu\u{308}ro,A,1\n2,Büro,A,2")
    == ["3: The name Büro is on line 2 too."]
}

test "a need that's one machine's name and another's tag is refused, naming both" {
  rows = "{heading}S1,san,A,1,,\nT2,s1,A,2,,\nT3,db,A,3,"
  expect needs_of_db("{rows}T2,") == ["s1"]
  expect needs_of_db("{rows}san,") == ["san"]
  expect needs_of_db("{heading}S1,s1,A,1,,\nT3,db,A,3,s1,") == ["s1"]
  expect problems_in("{rows}s1,") == [
    "4: db needs “s1”, which is the name of s1 (T2) and the tag of san (S1). "
      + "Write T2 or san, whichever is meant, or rename s1.",
  ]
}

test "a need is accepted just when it can mean one machine, and then means that one" {
  words: List<Text> = ["a1", "b2", "c3"]
  (first_tag, first_name) = (words[each(0..3)], words[each(0..3)])
  (second_tag, second_name) = (words[each(0..3)], words[each(0..3)])
  if first_tag == second_tag or first_name == second_name { return }

  var meant = List<Text>()
  if first_tag == "a1" or first_name == "a1" { meant.push(first_name) }
  if second_tag == "a1" or second_name == "a1" { meant.push(second_name) }

  mark = each("", "#")
  text = "{heading}{mark}{first_tag},{first_name},A,1\n9,db,A,2,{each("a1", "A1")}\n"
    + "{mark}{second_tag},{second_name},A,3"
  if meant.size == 1 {
    expect needs_of_db(text) == meant
  } else {
    expect refused_lines(text) == [3]
  }
}

test "two needs with no semicolon between them aren't joined into a third machine's tag" {
  expect problems_in("{heading}1,san,A,1\n2,dns,A,2\n12,wiki,A,3\n4,db,A,4,1 2")
    == ["5: db needs “1 2”. Put ; between them, or write 12 if that's meant."]
}

test "whatever is between two tags, they mean those two machines or are refused" {
  (first, second) = each(("1", "2"), ("T-1", "T-2"), ("A7", "07"))
  between = "{Char(u8(each(0..128)))}{each("", " ")}"
  if between.bytes[0] is '0'..='9' | 'a'..='z' | 'A'..='Z' { return }

  rows = "{heading}{first},san,A,1\n{second},dns,A,2\n{first}·{second},wiki,A,3\nX,db,A,4,"
  if needs_of_db("{rows}\"{first}{between}{second}\"") is some(needs) {
    expect needs.join("; ") == if between.trim() == "|" { "san or dns" } else { "san; dns" }
  }

  // The third machine can still be named by its tag, with or without its own punctuation.
  expect needs_of_db("{rows}{first}{each("·", "")}{second}") == ["wiki"]
}

const dns_and_san = "{heading}11,dns,A,1,,DNS\n13,san,A,3,,\n"

test "a need's tag may have other spaces and dashes, and its name may have marks" {
  rows = "{heading}DC-65118,san,A,1\n2,db (old),A,2\n3,db,A,3,"
  expect needs_of_db("{rows}dc 65118") == ["san"]
  expect needs_of_db("{rows}db (old)") == ["db (old)"]
}

test "curly quotes, single quotes or brackets round a list don't lose a need" {
  needs = each("“13, 11”", "'13, 11'", "[13, 11]")
  first = needs.cut(',').0
  expect problems_in("{dns_and_san}14,db,B,1,{needs}") == [
    "4: db needs “{first}”, but the tag 13 has no {first.replace("13", "")} in it. "
      + "Remove that, and put ; between a list's items.",
  ]
  expect needs_of_db("{dns_and_san}14,db,B,1,\"13, 11\"") == ["san", "dns"]
}

test "whatever is round a list of tags, both needs are read or it's refused" {
  mark = "{Char(u8(each(33..127)))}"
  if mark.bytes[0] is '0'..='9' | 'a'..='z' | 'A'..='Z' | ',' | ';' | '-' { return }
  (open, close) = each((mark, mark), ("“", "”"), ("«", mark))
  if needs_of_db("{dns_and_san}14,db,B,1,{open}13, 11{close}") is some(needs) {
    expect needs == ["san", "dns"]
  }
}

test "a need or a choice by tag is refused just when it has a mark that its own tag lacks" {
  (tag, own_marks) = each(("T13", ""), ("T-13", ""), ("T#13", "#"), ("(T/13)", "(/)"))
  mark = each("#", "(", "/", "=", "_", ".", "’", "«", "-", "–", " ", "\u{a0}")
  written = each("{mark}t13", "T{mark}13", "T13{mark}")
  needs = each(written, "dns; {written}", "dns | {written}", "{written} | dns")
  text = "{heading}#(/=_.11,dns,A,1\n{tag},san,A,3\n14,db,B,1,{needs}"
  if mark is "-" | "–" | " " | "\u{a0}" or own_marks.contains(mark) {
    expect (needs_of_db(text) else []).join(" ").contains("san")
  } else {
    expect refused_lines(text) == [4]
  }
}

test "choices are read by name or by tag, and one that's repeated counts once" {
  machines = machines_in(
    with_mail_needing(
      each(
        "dns-1|dns-2",
        "11 | 12",
        "DNS-1\u{a0}|\u{a0}12",
        "dns-1 | 11 | dns-2",
        "11 | 12; 12 | 11",
      )
    )
  )
  expect machines[3].needs == [[2], [0, 1]] and machines[5].needs == [[0, 1]]
}

test "a blank choice is refused" {
  need = each("dns-1 |", "| dns-1", "dns-1 || dns-2", "dns-1 | | dns-2", "|")
  expect problems_in(with_mail_needing("{need}{each("", "; san")}")) == [
    "7: mail needs “{need}”, with a blank choice. Put a machine on each side of the |, or remove it.",
  ]
}

test "each choice is checked as a need is" {
  rows = "{heading}1,san,A,1\n2,dns,A,2\n12,wiki,A,3\nT4,1,A,4\n5,db,A,5,"
  faulty = each("dns-3", "1 2", "1")
  alone = problems_in("{rows}{faulty}")
  expect alone.size == 1
  expect problems_in(rows + each("dns | {faulty}", "{faulty} | dns")) == alone
  expect problems_in(with_mail_needing("dns-1 | dns-3"))
    == ["7: mail needs “dns-3”, which isn't on the manifest."]
}
