import ../helpers { BelowSix, heading }

test "cells from a spreadsheet are read, with their own headings and in any order" {
  text = "Hostname\tOwner\tAsset tag\tU\tRack\tDepends on\tServices\r\n"
    + "web\tAl\tt-2\t7\tb\tDB, t1\tShop; Blog\r\n\t\t\t\r\n db \tBo\tT-1\t3\tB\r\n"
  expect machines_in(text) == [
    Machine { tag: "T-1", name: "db", rack: "B", slot: "3" },
    Machine {
      tag: "t-2",
      name: "web",
      rack: "B",
      slot: "7",
      needs: [[0]],
      services: ["Shop", "Blog"],
    },
  ]
}

test "text that has the wrong shape is refused" {
  expect problems_in("") == ["1: Paste a heading row, and then a row for each machine."]
  expect problems_in(heading) == ["1: There are no machines under the heading."]
  expect problems_in("tag,name,rack,slot,neds\n1,a,A,1,")
    == ["1: The heading has no “needs” column."]
  expect problems_in("tag,asset,name") == ["1: The heading has more than one “tag” column."]
  expect problems_in("{heading}1,a,A,1,b,c,Shop")
    == ["2: This has more cells than the heading. Put ; between a list's items."]
  expect problems_in("tag;name;rack;slot;needs\n1;a;A;1\n2;b;A;2;a;c")
    == ["3: This has more cells than the heading. Put a list in quotes."]
  expect problems_in("{heading}1,\"a,A,1")[0].starts_with("2: This isn't CSV")
}

test "a second column of needs is refused" {
  expect problems_in("tag,name,rack,slot,needs,Needs 2\n{san_and_dns}") == [
    "1: The headings “needs” and “Needs 2” both look like needs. "
      + "Put all the needs in one column, and remove or rename the other.",
  ]
}

test "any two headings that begin like needs are refused, and no others" {
  (other, is_like_needs) = each(
    ("need", true),
    (" NEEDS (more)", true),
    ("Depends on", true),
    ("dependents", true),
    ("Special needs", false),
    ("Dep. end date", false),
  )
  needs = each("needs", "Depends on", "DEPENDENCIES", "*Needs")
  (first, last) = if each(true, false) { (needs, other) } else { (other, needs) }
  lines = refused_lines("{first},tag,name,rack,slot,{last}\n,1,san,A,1")
  if is_like_needs { expect lines == [1] } else { expect lines == [] }
}

test "a need that a comma has pushed into the next column isn't read as a service" {
  problems = problems_in("{heading}1,san,A,1,,\n2,dns,A,2,,DNS\n3,db,A,3,san, dns,")
  expect problems is [problem] and problem.starts_with("4: This has more cells than the heading.")
}

test "a spreadsheet's cell can list its needs or services a line at a time" {
  machines =
    machines_in("{heading}1,san,A,1\n2,dns,A,2\n12,wiki,A,3\n4,db,A,4,\"1\n2\",\"Orders\r\nStock\"")
  expect machines[3].needs == [[0], [1]]
  expect machines[3].services == ["Orders", "Stock"]
}

test "however a full row lists its needs, all of them are read or it's refused" {
  (separator, between) = (each(",", ";", "\t", "|"), each(",", ", ", ";", "; ", "\t", "|", " "))
  (quote, services, notes) = (each("", "\""), each("", "Shop"), each("", "heavy"))
  rows = "tag_name_rack_slot_needs_services_notes\n1_san_A_1___\n2_dns_A_2___\n"
    + "3_db_A_3_{quote}san{between}dns{quote}_{services}_{notes}"
  needs = needs_of_db(rows.replace("_", separator))

  is_one_cell = not quote.is_empty() or not between.contains(separator)
  is_well_formed = is_one_cell and between.trim() is "," | ";"
  if is_one_cell and between == "|" {
    expect needs == ["san or dns"]
  } else if is_well_formed or needs is not none {
    expect needs == ["san", "dns"]
  }
}

const stray_quote = "A quoted cell starts here that holds both a line break and a separator, "
  + "so it may have swallowed a row. Remove the stray quote, or the line break."

test "ditto marks don't make a machine vanish" {
  rows = """
    tag_name_rack_slot_needs_notes
    11_dns_A_1__fragile
    12_san_A_2__"
    13_db_A_3_dns_"
    14_web_A_4_dns_
    """
  expect problems_in(rows.replace("_", each("\t", ","))) == ["3: {stray_quote}"]
}

test "nor do stray quotes in a rack or a service" {
  expect problems_in("tag,name,rack,slot,needs\n11,dns,A,1,\n12,san,\",2,\n13,db,\",3,dns")
    == ["3: {stray_quote}"]
  expect problems_in("{heading}11,dns,A,1,,\"DNS\n12,san,A,2,,\n13,db,A,3,dns,Orders\"")
    == ["2: {stray_quote}"]
}

test "a quoted cell may have a line break or the separator, but not both" {
  rows = """
    tag_name_rack_slot_needs_notes
    11_dns_A_1__"Fragile
    Two people, please"
    13_san_A_3__19" rails
    14_db_B_1_"san
    dns"_19" rails
    """
  expect problems_in(rows.replace("_", ",")) == ["2: {stray_quote}"]
  for text in [rows.replace("_", "\t"), rows.replace(",", "").replace("_", ",")] {
    expect machines_in(text).size == 3 and needs_of_db(text) == ["san", "dns"]
  }
}

test "a quoted cell is refused just when it has both, at the line where it starts" {
  (separator, other) = each((",", "\t"), (";", ","), ("\t", ","), ("|", ";"))
  (line_end, lines_before) = (each("\n", "\r\n"), each(0..3))
  (between, has_both) = each(
    ("_", false),
    (line_end, false),
    ("{other}{line_end}", false),
    ("_{line_end}", true),
    ("{line_end}x_", true),
    ("_\r", true),
  )
  first = "\"a{line_end.repeat(lines_before)}\""
  second = "\"b{between}c\""
  (text, line) = each(
    ("tag_name_rack_slot_needs_{first}_{second}{line_end}1_a_A_1", 1),
    ("tag_name_rack_slot_needs_x_y{line_end}{line_end}1_a_A_1__{first}_{second}", 3),
  )
  lines = refused_lines(text.replace("_", separator))
  if has_both { expect lines == [line + lines_before] } else { expect lines == [] }
}

// Each stray quote is a row, a column, and whether it goes before the cell's text or after it.
test "wherever quotes stray, every row is a machine or it's refused" (
  strays: [(BelowSix, BelowSix, Bool)],
) {
  separator = each(",", ";", "\t", "|")
  var rows: List<List<Text>> = [["tag", "name", "rack", "slot", "needs", "notes"]]
  for n in 1..6 { rows.push(["{n}", "m{n}", "A", "{n}", "", ""]) }
  for (row, column, is_before) in strays[..min(strays.size, each(2, 4))] {
    edit written = rows[row][column]
    written = if is_before { "\"{written}" } else { "{written}\"" }
  }

  // These make a heading of two lines, as in the next test, and not a cell that holds a row.
  if rows[0][5].starts_with("\"") and rows[1][0].ends_with("\"") { return }

  text = rows.map(cells => cells.join(separator)).join("\n")
  if parse(text, 4) is :usable(manifest) { expect manifest.machines.size == 5 }
}

test "a heading may take two lines, even if its second could have been a row" {
  second_line = each("number\",owner,model,weight", "1\",san,A,1")
  machines = machines_in("tag,name,rack,slot,needs,\"Serial\n{second_line}\n2,db,A,2")
  expect machines.map(machine => machine.name) == ["db"]
}
