import ./helpers { BelowSix, heading, two_name_servers }

fn machines_in(text: Str) -> List<Machine> {
  :usable(manifest) = parse(text, 4) else panic("it was refused")
  manifest.machines
}

fn problems_in(text: Str) -> List<Text> {
  :faulty(problems) = parse(text, 4) else return []
  problems.map(problem => "{problem.line}: {problem.message}")
}

fn wording(need: [MachineId], machines: [Machine]) -> Text {
  need.map(choice => machines[choice].name).join(" or ")
}

expect sample().machines.size == 24

test "cells from a spreadsheet are read, with their own headings and in any order" {
  text = "Hostname\tOwner\tAsset tag\tU\tRack\tDepends on\tServices\r\n"
    + "web\tAl\tt-2\t7\tb\tDB, t1\tShop; Blog\r\n\t\t\t\r\n db \tBo\tT-1\t3\tB\r\n"
  expect machines_in(text) == [
    Machine { tag: "T-1", name: "db", rack: "B", slot: "3" },
    Machine {
      tag: "t-2",
      name: "web",
      rack: "B",
      slot: "7",
      needs: [[0]],
      services: ["Shop", "Blog"],
    },
  ]
}

test "text that has the wrong shape is refused" {
  expect problems_in("") == ["1: Paste a heading row, and then a row for each machine."]
  expect problems_in(heading) == ["1: There are no machines under the heading."]
  expect problems_in("tag,name,rack,slot,neds\n1,a,A,1,")
    == ["1: The heading has no “needs” column."]
  expect problems_in("tag,asset,name") == ["1: The heading has more than one “tag” column."]
  expect problems_in("{heading}1,a,A,1,b,c,Shop")
    == ["2: This has more cells than the heading. Put ; between a list's items."]
  expect problems_in("tag;name;rack;slot;needs\n1;a;A;1\n2;b;A;2;a;c")
    == ["3: This has more cells than the heading. Put a list in quotes."]
  expect problems_in("{heading}1,\"a,A,1")[0].starts_with("2: This isn't CSV")
}

test "a need that a comma has pushed into the next column isn't read as a service" {
  problems = problems_in("{heading}1,san,A,1,,\n2,dns,A,2,,DNS\n3,db,A,3,san, dns,")
  expect problems is [problem] and problem.starts_with("4: This has more cells than the heading.")
}

test "every blank and repeat is reported with its line" {
  expect problems_in("{heading}T-1,a,A,1\nt1,b,A,2\n\n3,A,A,3\n4,d,a,2\n--,e,,5") == [
    "3: The tag t1 is on line 2 too.",
    "5: The name A is on line 2 too.",
    "6: Rack A, slot 2 is on line 3 too.",
    "7: This machine has no tag.",
    "7: This machine has no rack.",
  ]
}

test "a repeated tag is reported before a repeated name, and both before any need" {
  expect problems_in("{heading}1,san,A,1\n1,SAN,A,2\n3,db,A,3,ldap")
    == ["3: The tag 1 is on line 2 too.", "3: The name SAN is on line 2 too."]
}

test "one machine's name may be another's tag" {
  expect problems_in("{heading}1,san,A,1\n2,1,A,2\n3,db,A,3,ldap")
    == ["4: db needs “ldap”, which isn't on the manifest."]
}

test "a circle is followed from the last row that can't be put in order" {
  expect problems_in("{heading}1,a,A,1,b\n2,b,A,2,c\n3,c,A,3,a\n4,d,A,4")
    == ["4: c needs a needs b needs c, so it could never go inside."]
}

test "needs that could never be met are refused" {
  expect problems_in("{heading}1,a,A,1,b") == ["2: a needs “b”, which isn't on the manifest."]
  expect problems_in("{heading}1,a,A,1,a") == ["2: a needs a, so it could never go inside."]
  expect problems_in("{heading}1,a,A,1,b\n2,b,A,2,a\n3,c,A,3,b")
    == ["3: b needs a needs b, so it could never go inside."]
}

test "a spreadsheet's cell can list its needs or services a line at a time" {
  machines =
    machines_in("{heading}1,san,A,1\n2,dns,A,2\n12,wiki,A,3\n4,db,A,4,\"1\n2\",\"Orders\r\nStock\"")
  expect machines[3].needs == [[0], [1]]
  expect machines[3].services == ["Orders", "Stock"]
}

test "two needs with no semicolon between them aren't joined into a third machine's tag" {
  expect problems_in("{heading}1,san,A,1\n2,dns,A,2\n12,wiki,A,3\n4,db,A,4,1 2")
    == ["5: db needs “1 2”. Put ; between them, or write 12 if that's meant."]
}

test "a name is the same whether its accent is a character of its own or not" {
  expect machines_in("{heading}1,bu\u{308}ro,A,1\n2,db,A,2,Büro")[1].needs == [[0]]
  expect problems_in("{heading}1,bu\u{308}ro,A,1\n2,Büro,A,2")
    == ["3: The name Büro is on line 2 too."]
}

test "putting machines in order keeps just the needs that were written" (
  links: List<(BelowSix, BelowSix)>,
) {
  // A machine only needs higher numbers, so there is no circle and the rows are out of order.
  wanted = List.filled_by(6, from => {
    Set.of(links.filter(link => link.0 == from and link.1 > from).map(link => "m{link.1}"))
  })

  var text = "{heading}"
  for at, needs in wanted {
    text.add("{at},m{at},A,{at},")
    for need in needs { text.add("{need};") }
    text.add("\n")
  }

  machines = machines_in(text)
  expect machines.size == 6
  for at, needs in wanted {
    machine = machines.first_where(it => it.name == "m{at}") else panic("it was lost")
    expect Set.of(machine.needs.map(need => wording(need, machines))) == needs
  }
}

// The names that db needs, in order, or none if the text is refused.
fn needs_of_db(text: Str) -> List<Text>? {
  :usable(manifest) = parse(text, 4) else return none
  db = manifest.machines.first_where(it => it.name == "db") else panic("it was lost")
  db.needs.map(need => wording(need, manifest.machines))
}

test "however a full row lists its needs, all of them are read or it's refused" {
  (separator, between) = (each(",", ";", "\t", "|"), each(",", ", ", ";", "; ", "\t", "|", " "))
  (quote, services, notes) = (each("", "\""), each("", "Shop"), each("", "heavy"))
  rows = "tag_name_rack_slot_needs_services_notes\n1_san_A_1___\n2_dns_A_2___\n"
    + "3_db_A_3_{quote}san{between}dns{quote}_{services}_{notes}"
  needs = needs_of_db(rows.replace("_", separator))

  is_one_cell = not quote.is_empty() or not between.contains(separator)
  is_well_formed = is_one_cell and between.trim() is "," | ";"
  if is_one_cell and between == "|" {
    expect needs == ["san or dns"]
  } else if is_well_formed or needs is not none {
    expect needs == ["san", "dns"]
  }
}

test "whatever is between two tags, they mean those two machines or are refused" {
  (first, second) = each(("1", "2"), ("T-1", "T-2"), ("A7", "07"))
  between = "{Char(u8(each(0..128)))}{each("", " ")}"
  if between.bytes[0] is '0'..='9' | 'a'..='z' | 'A'..='Z' { return }

  rows = "{heading}{first},san,A,1\n{second},dns,A,2\n{first}·{second},wiki,A,3\nX,db,A,4,"
  if needs_of_db("{rows}\"{first}{between}{second}\"") is some(needs) {
    expect needs.join("; ") == if between.trim() == "|" { "san or dns" } else { "san; dns" }
  }

  // The third machine can still be named by its tag, with or without its own punctuation.
  expect needs_of_db("{rows}{first}{each("·", "")}{second}") == ["wiki"]
}

const san_and_dns = "1,san,A,1,,\n2,dns,A,2,,dns\n"

test "a machine's name in the cell after the needs is refused, with both ways to mend it" {
  last = each("services", "notes")
  expect problems_in("tag,name,rack,slot,needs,{last}\n{san_and_dns}3,db,A,3,san, dns") == [
    "4: “dns” is a machine, but it's in the cell after db's needs. If it's a need, move it into "
      + "the needs, as in \"san; dns\". If it isn't, reword it, as in \"dns service\", "
      + "or move its column away from the needs.",
  ]
}

test "a service may have its own machine's name, or another's in other capitals" {
  expect needs_of_db("{heading}{san_and_dns}3,db,A,3,san,DNS") == ["san"]
}

test "a second column of needs is refused" {
  expect problems_in("tag,name,rack,slot,needs,Needs 2\n{san_and_dns}") == [
    "1: The headings “needs” and “Needs 2” both look like needs. "
      + "Put all the needs in one column, and remove or rename the other.",
  ]
}

fn refused_lines(text: Str) -> List<Size> {
  :faulty(problems) = parse(text, 4) else return []
  problems.map(problem => problem.line)
}

test "a row is refused just when a free cell after its needs is exactly another machine" {
  (separator, after) = (each(",", ";", "\t", "|"), each("services", "Service", "Owner", ""))
  (written, is_another) = each(
    ("büro", true),
    ("bu\u{308}ro", true),
    ("T-3", true),
    ("san", true),
    ("Büro", false),
    ("t-3", false),
    ("T3", false),
    ("büro service", false),
    ("db", false),
    ("T-2", false),
  )
  (needs, space) = (each("san", ""), each("", " ", "\u{a0}"))
  rows = "tag_name_needs_{after}_rack_slot\nT-1_san___A_1\n"
    + "T-2_db_{needs}_{space}{written}{space}_A_2\nT-3_büro___A_3"
  lines = refused_lines(rows.replace("_", separator))
  if is_another { expect lines == [3] } else { expect lines == [] }
}

test "a machine's tag is no slip under another known heading, or further from the needs" {
  text = each(
    "tag,name,rack,needs,slot\n1,san,A,,2\n2,db,A,san,1",
    "tag,name,slot,needs,rack\n1,san,1,,2\n2,db,1,san,1",
    "tag,name,rack,slot,needs,services,notes\n1,san,A,1,,,2\n2,db,A,2,san",
    "tag,name,rack,slot,services,needs\n1,san,A,1,2\n2,db,A,2,,san",
  )
  expect needs_of_db(text) == ["san"]
}

test "any two headings that begin like needs are refused, and no others" {
  (other, is_like_needs) = each(
    ("need", true),
    (" NEEDS (more)", true),
    ("Depends on", true),
    ("dependents", true),
    ("Special needs", false),
    ("Dep. end date", false),
  )
  needs = each("needs", "Depends on", "DEPENDENCIES", "*Needs")
  (first, last) = if each(true, false) { (needs, other) } else { (other, needs) }
  lines = refused_lines("{first},tag,name,rack,slot,{last}\n,1,san,A,1")
  if is_like_needs { expect lines == [1] } else { expect lines == [] }
}

fn in_one_rack(slot: Str, other: Str) -> Text { "{heading}1,a,A,{slot}\n2,b,A,{other}" }

test "two machines that share a rack unit are refused, with both lines" {
  expect problems_in(in_one_rack("4", "U04")) == ["3: Rack A, slot U04 overlaps slot 4 on line 2."]
  expect problems_in(in_one_rack("10-13", "12"))
    == ["3: Rack A, slot 12 overlaps slot 10-13 on line 2."]
  expect problems_in(in_one_rack("u13 - u10", "13-14"))
    == ["3: Rack A, slot 13-14 overlaps slot U13 - U10 on line 2."]
}

test "neighboring units, different labels and different racks are accepted" {
  expect problems_in(in_one_rack("10-13", "14")) == []
  expect problems_in(in_one_rack("12a", "12b")) == []
  expect problems_in("{heading}1,a,A,10-13\n2,b,B,12") == []
  expect machines_in(in_one_rack("u04", "13 - 10")).map(it => it.slot) == ["U04", "13 - 10"]
}

// These have one digit or two, so comparing them as text would go wrong.
type RackUnit = Int where 0 <= it <= 12

data DrawnSlot { from: RackUnit, to: RackUnit?, prefixes: (BelowSix, BelowSix), hyphen: BelowSix }

fn DrawnSlot.units(self) -> List<Int> {
  to = @to else @from
  List.filled_by((to - @from).abs() + 1, step => min(@from, to) + step)
}

fn DrawnSlot.written(self) -> Text {
  prefixes: List<Text> = ["", "0", "000", "U", "u", "U0"]
  hyphens: List<Text> = ["-", " -", "- ", " - ", "  -  ", "\u{a0}-\u{a0}"]
  start = "{prefixes[@prefixes.0]}{@from}"
  "{start}{hyphens[@hyphen]}{prefixes[@prefixes.1]}{@to else return start}"
}

test "a row is refused just when an earlier one has one of its units" (drawn: [(Bool, DrawnSlot)]) {
  var text = "{heading}x,x,C,1\n", taken = Set<(Bool, Int)>(), clashing = List<Size>()
  for at, (is_in_a, slot) in drawn {
    text.add("{at},m{at},{if is_in_a { "A" } else { "B" }},{slot.written()}\n")
    if slot.units().any(unit => taken.has((is_in_a, unit))) { clashing.push(at + 3) }
    for unit in slot.units() { taken.add((is_in_a, unit)) }
  }

  expect refused_lines(text) == clashing
}

test "any other slot is a label, which only clashes with itself" {
  label = each("12a", "12u", "uu12", "u 12", "u", "-12", "12-", "+12", "1.5", "1-2-3", "1 2", "1–2")
  expect problems_in(in_one_rack("0-99", label)) == []
  expect problems_in(in_one_rack(label, label.upper_ascii()))
    == ["3: Rack A, slot {label.upper_ascii()} is on line 2 too."]
}

test "a unit's number can be of any length" {
  huge = "9".repeat(30)
  expect refused_lines(in_one_rack("1-{huge}", each("42", "U0{huge}"))) == [3]
  expect refused_lines(in_one_rack("1-{huge}", "1{huge}")) == []
}

test "a need that's one machine's name and another's tag is refused, naming both" {
  rows = "{heading}S1,san,A,1,,\nT2,s1,A,2,,\nT3,db,A,3,"
  expect needs_of_db("{rows}T2,") == ["s1"]
  expect needs_of_db("{rows}san,") == ["san"]
  expect needs_of_db("{heading}S1,s1,A,1,,\nT3,db,A,3,s1,") == ["s1"]
  expect problems_in("{rows}s1,") == [
    "4: db needs “s1”, which is the name of s1 (T2) and the tag of san (S1). "
      + "Write T2 or san, whichever is meant, or rename s1.",
  ]
}

test "a need is accepted just when it can mean one machine, and then means that one" {
  words: List<Text> = ["a1", "b2", "c3"]
  (first_tag, first_name) = (words[each(0..3)], words[each(0..3)])
  (second_tag, second_name) = (words[each(0..3)], words[each(0..3)])
  if first_tag == second_tag or first_name == second_name { return }

  var meant = List<Text>()
  if first_tag == "a1" or first_name == "a1" { meant.push(first_name) }
  if second_tag == "a1" or second_name == "a1" { meant.push(second_name) }

  mark = each("", "#")
  text = "{heading}{mark}{first_tag},{first_name},A,1\n9,db,A,2,{each("a1", "A1")}\n"
    + "{mark}{second_tag},{second_name},A,3"
  if meant.size == 1 {
    expect needs_of_db(text) == meant
  } else {
    expect refused_lines(text) == [3]
  }
}

fn with_mail_needing(needs: Str) -> Text {
  "{heading}{two_name_servers.replace("dns-1|dns-2", needs)}"
}

test "choices are read by name or by tag, and one that's repeated counts once" {
  machines = machines_in(
    with_mail_needing(
      each(
        "dns-1|dns-2",
        "11 | 12",
        "DNS-1\u{a0}|\u{a0}12",
        "dns-1 | 11 | dns-2",
        "11 | 12; 12 | 11",
      )
    )
  )
  expect machines[3].needs == [[2], [0, 1]] and machines[5].needs == [[0, 1]]
}

test "a blank choice is refused" {
  need = each("dns-1 |", "| dns-1", "dns-1 || dns-2", "dns-1 | | dns-2", "|")
  expect problems_in(with_mail_needing("{need}{each("", "; san")}")) == [
    "7: mail needs “{need}”, with a blank choice. Put a machine on each side of the |, or remove it.",
  ]
}

test "each choice is checked as a need is" {
  rows = "{heading}1,san,A,1\n2,dns,A,2\n12,wiki,A,3\nT4,1,A,4\n5,db,A,5,"
  faulty = each("dns-3", "1 2", "1")
  alone = problems_in("{rows}{faulty}")
  expect alone.size == 1
  expect problems_in(rows + each("dns | {faulty}", "{faulty} | dns")) == alone
  expect problems_in(with_mail_needing("dns-1 | dns-3"))
    == ["7: mail needs “dns-3”, which isn't on the manifest."]
}

test "a circle through any choice is refused" {
  server = each("dns-1,A,1,", "dns-2,A,2,")
  problems = problems_in("{heading}{two_name_servers.replace(server, "{server}mail")}")
  expect problems == [
    "7: mail needs {server[..5]} needs mail, which is a circle. No choice may lead round in one.",
  ]
  expect refused_lines(with_mail_needing("dns-1 | mail")) == [7]
}

test "choices that a comma has pushed into the next column aren't read as a service" {
  rows = "{heading}1,san,A,1\n2,dns-1,A,2\n3,dns-2,A,3\n4,db,A,4,san, "
  expect problems_in("{rows}dns-1 | 3") is [problem]
    and problem.starts_with("5: “dns-1 | 3” is a choice of machines, but it's in the cell after")
  expect needs_of_db("{rows}Orders | Stock") == ["san"]
}

test "putting machines in order keeps the choices that were written" (
  drawn: [(BelowSix, List<BelowSix>)],
) {
  var wanted = List.filled(6, List<Text>())
  for (from, choices) in drawn {
    names = Set.of(choices).keys().filter(to => to > from).sorted().map(to => "m{to}")
    need = names.join(" or ")
    if not names.is_empty() and not wanted[from].has(need) { wanted[from].push(need) }
  }

  rows = List.filled_by(6, at => "{at},m{at},A,{at},{wanted[at].join(";").replace("or", "|")}")
  machines = machines_in(heading + rows.join("\n"))
  for at, needs in wanted {
    machine = machines.first_where(it => it.name == "m{at}") else panic("it was lost")
    expect machine.needs.map(need => wording(need, machines)) == needs
  }
}

const stray_quote = "A quoted cell starts here that holds both a line break and a separator, "
  + "so it may have swallowed a row. Remove the stray quote, or the line break."

test "ditto marks don't make a machine vanish" {
  rows = """
    tag_name_rack_slot_needs_notes
    11_dns_A_1__fragile
    12_san_A_2__"
    13_db_A_3_dns_"
    14_web_A_4_dns_
    """
  expect problems_in(rows.replace("_", each("\t", ","))) == ["3: {stray_quote}"]
}

test "nor do stray quotes in a rack or a service" {
  expect problems_in("tag,name,rack,slot,needs\n11,dns,A,1,\n12,san,\",2,\n13,db,\",3,dns")
    == ["3: {stray_quote}"]
  expect problems_in("{heading}11,dns,A,1,,\"DNS\n12,san,A,2,,\n13,db,A,3,dns,Orders\"")
    == ["2: {stray_quote}"]
}

test "a quoted cell may have a line break or the separator, but not both" {
  rows = """
    tag_name_rack_slot_needs_notes
    11_dns_A_1__"Fragile
    Two people, please"
    13_san_A_3__19" rails
    14_db_B_1_"san
    dns"_19" rails
    """
  expect problems_in(rows.replace("_", ",")) == ["2: {stray_quote}"]
  for text in [rows.replace("_", "\t"), rows.replace(",", "").replace("_", ",")] {
    expect machines_in(text).size == 3 and needs_of_db(text) == ["san", "dns"]
  }
}

// Each stray quote is a row, a column, and whether it goes before the cell's text or after it.
test "wherever quotes stray, every row is a machine or it's refused" (
  strays: [(BelowSix, BelowSix, Bool)],
) {
  separator = each(",", ";", "\t", "|")
  var rows: List<List<Text>> = [["tag", "name", "rack", "slot", "needs", "notes"]]
  for n in 1..6 { rows.push(["{n}", "m{n}", "A", "{n}", "", ""]) }
  for (row, column, is_before) in strays[..min(strays.size, each(2, 4))] {
    edit written = rows[row][column]
    written = if is_before { "\"{written}" } else { "{written}\"" }
  }

  // These make a heading of two lines, as in the next test, and not a cell that holds a row.
  if rows[0][5].starts_with("\"") and rows[1][0].ends_with("\"") { return }

  text = rows.map(cells => cells.join(separator)).join("\n")
  if parse(text, 4) is :usable(manifest) { expect manifest.machines.size == 5 }
}

test "a heading may take two lines, even if its second could have been a row" {
  second_line = each("number\",owner,model,weight", "1\",san,A,1")
  machines = machines_in("tag,name,rack,slot,needs,\"Serial\n{second_line}\n2,db,A,2")
  expect machines.map(machine => machine.name) == ["db"]
}

test "a quoted cell is refused just when it has both, at the line where it starts" {
  (separator, other) = each((",", "\t"), (";", ","), ("\t", ","), ("|", ";"))
  (line_end, lines_before) = (each("\n", "\r\n"), each(0..3))
  (between, has_both) = each(
    ("_", false),
    (line_end, false),
    ("{other}{line_end}", false),
    ("_{line_end}", true),
    ("{line_end}x_", true),
    ("_\r", true),
  )
  first = "\"a{line_end.repeat(lines_before)}\""
  second = "\"b{between}c\""
  (text, line) = each(
    ("tag_name_rack_slot_needs_{first}_{second}{line_end}1_a_A_1", 1),
    ("tag_name_rack_slot_needs_x_y{line_end}{line_end}1_a_A_1__{first}_{second}", 3),
  )
  lines = refused_lines(text.replace("_", separator))
  if has_both { expect lines == [line + lines_before] } else { expect lines == [] }
}

test "Tab's separator stays the heading's while a row is typed, whatever the rows' lists use" {
  (separator, other) = each(("\t", ","), ("\t", ";"), (",", ";"), (";", ","), ("|", ","))
  first = each("tag_name", "\n tag_name", "\"Asset\ntag\"_name", "\"Name, full\"_tag")
  rows = "3_c_A_3_1{other}2\n4_d_A_4_1{other}2_\n5_e_A_5_1{other}2_\n6_f_A_6_1{other}2_"
  typed = "7_g_A_7_1{other}2___"
  text = "{first}_rack_slot_needs_services\n{typed[..each(0..=typed.size)]}\n{rows}"
  expect "{Char(separator_to_type(text.replace("_", separator)))}" == separator
}

const dns_and_san = "{heading}11,dns,A,1,,DNS\n13,san,A,3,,\n"

test "curly quotes, single quotes or brackets round a list don't lose a need" {
  needs = each("“13, 11”", "'13, 11'", "[13, 11]")
  first = needs.cut(',').0
  expect problems_in("{dns_and_san}14,db,B,1,{needs}") == [
    "4: db needs “{first}”, but the tag 13 has no {first.replace("13", "")} in it. "
      + "Remove that, and put ; between a list's items.",
  ]
  expect needs_of_db("{dns_and_san}14,db,B,1,\"13, 11\"") == ["san", "dns"]
}

test "a need's tag may have other spaces and dashes, and its name may have marks" {
  rows = "{heading}DC-65118,san,A,1\n2,db (old),A,2\n3,db,A,3,"
  expect needs_of_db("{rows}dc 65118") == ["san"]
  expect needs_of_db("{rows}db (old)") == ["db (old)"]
}

test "whatever is round a list of tags, both needs are read or it's refused" {
  mark = "{Char(u8(each(33..127)))}"
  if mark.bytes[0] is '0'..='9' | 'a'..='z' | 'A'..='Z' | ',' | ';' | '-' { return }
  (open, close) = each((mark, mark), ("“", "”"), ("«", mark))
  if needs_of_db("{dns_and_san}14,db,B,1,{open}13, 11{close}") is some(needs) {
    expect needs == ["san", "dns"]
  }
}

test "a need or a choice by tag is refused just when it has a mark that its own tag lacks" {
  (tag, own_marks) = each(("T13", ""), ("T-13", ""), ("T#13", "#"), ("(T/13)", "(/)"))
  mark = each("#", "(", "/", "=", "_", ".", "’", "«", "-", "–", " ", "\u{a0}")
  written = each("{mark}t13", "T{mark}13", "T13{mark}")
  needs = each(written, "dns; {written}", "dns | {written}", "{written} | dns")
  text = "{heading}#(/=_.11,dns,A,1\n{tag},san,A,3\n14,db,B,1,{needs}"
  if mark is "-" | "–" | " " | "\u{a0}" or own_marks.contains(mark) {
    expect (needs_of_db(text) else []).join(" ").contains("san")
  } else {
    expect refused_lines(text) == [4]
  }
}
