// The helpers here are shared with the tests in reading/.
import ./helpers { heading, two_name_servers }

const san_and_dns = "1,san,A,1,,\n2,dns,A,2,,dns\n"

fn machines_in(text: Str) -> List<Machine> {
  :usable(manifest) = parse(text, 4) else panic("it was refused")
  manifest.machines
}

fn problems_in(text: Str) -> List<Text> {
  :faulty(problems) = parse(text, 4) else return []
  problems.map(problem => "{problem.line}: {problem.message}")
}

fn wording(need: [MachineId], machines: [Machine]) -> Text {
  need.map(choice => machines[choice].name).join(" or ")
}

// The names that db needs, in order, or none if the text is refused.
fn needs_of_db(text: Str) -> List<Text>? {
  :usable(manifest) = parse(text, 4) else return none
  db = manifest.machines.first_where(it => it.name == "db") else panic("it was lost")
  db.needs.map(need => wording(need, manifest.machines))
}

fn refused_lines(text: Str) -> List<Size> {
  :faulty(problems) = parse(text, 4) else return []
  problems.map(problem => problem.line)
}

fn with_mail_needing(needs: Str) -> Text {
  "{heading}{two_name_servers.replace("dns-1|dns-2", needs)}"
}

expect sample().machines.size == 24
