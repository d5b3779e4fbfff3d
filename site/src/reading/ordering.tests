import ../helpers { BelowSix, heading, two_name_servers }

test "putting machines in order keeps just the needs that were written" (
  links: List<(BelowSix, BelowSix)>,
) {
  // A machine only needs higher numbers, so there is no circle and the rows are out of order.
  wanted = List.filled_by(6, from => {
    Set.of(links.filter(link => link.0 == from and link.1 > from).map(link => "m{link.1}"))
  })

  var text = "{heading}"
  for at, needs in wanted {
    text.add("{at},m{at},A,{at},")
    for need in needs { text.add("{need};") }
    text.add("\n")
  }

  machines = machines_in(text)
  expect machines.size == 6
  for at, needs in wanted {
    machine = machines.first_where(it => it.name == "m{at}") else panic("it was lost")
    expect Set.of(machine.needs.map(need => wording(need, machines))) == needs
  }
}

test "putting machines in order keeps the choices that were written" (
  drawn: [(BelowSix, List<BelowSix>)],
) {
  var wanted = List.filled(6, List<Text>())
  for (from, choices) in drawn {
    names = Set.of(choices).keys().filter(to => to > from).sorted().map(to => "m{to}")
    need = names.join(" or ")
    if not names.is_empty() and not wanted[from].has(need) { wanted[from].push(need) }
  }

  rows = List.filled_by(6, at => "{at},m{at},A,{at},{wanted[at].join(";").replace("or", "|")}")
  machines = machines_in(heading + rows.join("\n"))
  for at, needs in wanted {
    machine = machines.first_where(it => it.name == "m{at}") else panic("it was lost")
    expect machine.needs.map(need => wording(need, machines)) == needs
  }
}

test "needs that could never be met are refused" {
  expect problems_in("{heading}1,a,A,1,b") == ["2: a needs “b”, which isn't on the manifest."]
  expect problems_in("{heading}1,a,A,1,a") == ["2: a needs a, so it could never go inside."]
  expect problems_in("{heading}1,a,A,1,b\n2,b,A,2,a\n3,c,A,3,b")
    == ["3: b needs a needs b, so it could never go inside."]
}

test "a circle is followed from the last row that can't be put in order" {
  expect problems_in("{heading}1,a,A,1,b\n2,b,A,2,c\n3,c,A,3,a\n4,d,A,4")
    == ["4: c needs a needs b needs c, so it could never go inside."]
}

test "a circle through any choice is refused" {
  server = each("dns-1,A,1,", "dns-2,A,2,")
  problems = problems_in("{heading}{two_name_servers.replace(server, "{server}mail")}")
  expect problems == [
    "7: mail needs {server[..5]} needs mail, which is a circle. No choice may lead round in one.",
  ]
  expect refused_lines(with_mail_needing("dns-1 | mail")) == [7]
}
