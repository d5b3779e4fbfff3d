import ../helpers { BelowSix, heading }

test "every blank and repeat is reported with its line" {
  expect problems_in("{heading}T-1,a,A,1\nt1,b,A,2\n\n3,A,A,3\n4,d,a,2\n--,e,,5") == [
    "3: The tag t1 is on line 2 too.",
    "5: The name A is on line 2 too.",
    "6: Rack A, slot 2 is on line 3 too.",
    "7: This machine has no tag.",
    "7: This machine has no rack.",
  ]
}

test "a repeated tag is reported before a repeated name, and both before any need" {
  expect problems_in("{heading}1,san,A,1\n1,SAN,A,2\n3,db,A,3,ldap")
    == ["3: The tag 1 is on line 2 too.", "3: The name SAN is on line 2 too."]
}

test "one machine's name may be another's tag" {
  expect problems_in("{heading}1,san,A,1\n2,1,A,2\n3,db,A,3,ldap")
    == ["4: db needs “ldap”, which isn't on the manifest."]
}

fn in_one_rack(slot: Str, other: Str) -> Text { "{heading}1,a,A,{slot}\n2,b,A,{other}" }

test "two machines that share a rack unit are refused, with both lines" {
  expect problems_in(in_one_rack("4", "U04")) == ["3: Rack A, slot U04 overlaps slot 4 on line 2."]
  expect problems_in(in_one_rack("10-13", "12"))
    == ["3: Rack A, slot 12 overlaps slot 10-13 on line 2."]
  expect problems_in(in_one_rack("u13 - u10", "13-14"))
    == ["3: Rack A, slot 13-14 overlaps slot U13 - U10 on line 2."]
}

test "neighboring units, different labels and different racks are accepted" {
  expect problems_in(in_one_rack("10-13", "14")) == []
  expect problems_in(in_one_rack("12a", "12b")) == []
  expect problems_in("{heading}1,a,A,10-13\n2,b,B,12") == []
  expect machines_in(in_one_rack("u04", "13 - 10")).map(it => it.slot) == ["U04", "13 - 10"]
}

// These have one digit or two, so comparing them as text would go wrong.
type RackUnit = Int where 0 <= it <= 12

data DrawnSlot { from: RackUnit, to: RackUnit?, prefixes: (BelowSix, BelowSix), hyphen: BelowSix }

fn DrawnSlot.units(self) -> List<Int> {
  to = @to else @from
  List.filled_by((to - @from).abs() + 1, step => min(@from, to) + step)
}

fn DrawnSlot.written(self) -> Text {
  prefixes: List<Text> = ["", "0", "000", "U", "u", "U0"]
  hyphens: List<Text> = ["-", " -", "- ", " - ", "  -  ", "\u{a0}-\u{a0}"]
  start = "{prefixes[@prefixes.0]}{@from}"
  "{start}{hyphens[@hyphen]}{prefixes[@prefixes.1]}{@to else return start}"
}

test "a row is refused just when an earlier one has one of its units" (drawn: [(Bool, DrawnSlot)]) {
  var text = "{heading}x,x,C,1\n", taken = Set<(Bool, Int)>(), clashing = List<Size>()
  for at, (is_in_a, slot) in drawn {
    text.add("{at},m{at},{if is_in_a { "A" } else { "B" }},{slot.written()}\n")
    if slot.units().any(unit => taken.has((is_in_a, unit))) { clashing.push(at + 3) }
    for unit in slot.units() { taken.add((is_in_a, unit)) }
  }

  expect refused_lines(text) == clashing
}

test "any other slot is a label, which only clashes with itself" {
  label = each("12a", "12u", "uu12", "u 12", "u", "-12", "12-", "+12", "1.5", "1-2-3", "1 2", "1–2")
  expect problems_in(in_one_rack("0-99", label)) == []
  expect problems_in(in_one_rack(label, label.upper_ascii()))
    == ["3: Rack A, slot {label.upper_ascii()} is on line 2 too."]
}

test "a unit's number can be of any length" {
  huge = "9".repeat(30)
  expect refused_lines(in_one_rack("1-{huge}", each("42", "U0{huge}"))) == [3]
  expect refused_lines(in_one_rack("1-{huge}", "1{huge}")) == []
}

test "a machine's name in the cell after the needs is refused, with both ways to mend it" {
  last = each("services", "notes")
  expect problems_in("tag,name,rack,slot,needs,{last}\n{san_and_dns}3,db,A,3,san, dns") == [
    "4: “dns” is a machine, but it's in the cell after db's needs. If it's a need, move it into "
      + "the needs, as in \"san; dns\". If it isn't, reword it, as in \"dns service\", "
      + "or move its column away from the needs.",
  ]
}

test "choices that a comma has pushed into the next column aren't read as a service" {
  rows = "{heading}1,san,A,1\n2,dns-1,A,2\n3,dns-2,A,3\n4,db,A,4,san, "
  expect problems_in("{rows}dns-1 | 3") is [problem]
    and problem.starts_with("5: “dns-1 | 3” is a choice of machines, but it's in the cell after")
  expect needs_of_db("{rows}Orders | Stock") == ["san"]
}

test "a service may have its own machine's name, or another's in other capitals" {
  expect needs_of_db("{heading}{san_and_dns}3,db,A,3,san,DNS") == ["san"]
}

test "a row is refused just when a free cell after its needs is exactly another machine" {
  (separator, after) = (each(",", ";", "\t", "|"), each("services", "Service", "Owner", ""))
  (written, is_another) = each(
    ("büro", true),
    ("bu\u{308}ro", true),
    ("T-3", true),
    ("san", true),
    ("Büro", false),
    ("t-3", false),
    ("T3", false),
    ("büro service", false),
    ("db", false),
    ("T-2", false),
  )
  (needs, space) = (each("san", ""), each("", " ", "\u{a0}"))
  rows = "tag_name_needs_{after}_rack_slot\nT-1_san___A_1\n"
    + "T-2_db_{needs}_{space}{written}{space}_A_2\nT-3_büro___A_3"
  lines = refused_lines(rows.replace("_", separator))
  if is_another { expect lines == [3] } else { expect lines == [] }
}

test "a machine's tag is no slip under another known heading, or further from the needs" {
  text = each(
    "tag,name,rack,needs,slot\n1,san,A,,2\n2,db,A,san,1",
    "tag,name,slot,needs,rack\n1,san,1,,2\n2,db,1,san,1",
    "tag,name,rack,slot,needs,services,notes\n1,san,A,1,,,2\n2,db,A,2,san",
    "tag,name,rack,slot,services,needs\n1,san,A,1,2\n2,db,A,2,,san",
  )
  expect needs_of_db(text) == ["san"]
}
