import ./dock { Action, Dock }
import ./manifest { CartSize, Machine, MachineId, Manifest, Need }
import ./manifest_text

// Generated values are drawn from small ranges, so that they often name the same thing.
pub type BelowFour = Size where it < 4
pub type BelowSix = Size where it < 6

pub const heading = "tag,name,rack,slot,needs,services\n"

// Reads rows that go under `heading`.
pub fn manifest_of(rows: Str, cart_size: CartSize = 4) -> Manifest {
  :usable(manifest) = manifest_text.parse(heading + rows, cart_size) else panic("it was refused")
  manifest
}

// Rows of a manifest, in which either name server will do.
pub const two_name_servers = """
  11,dns-1,A,1,,DNS
  12,dns-2,A,2,,DNS
  13,san,A,3,,
  14,db,B,1,san; dns-1 | dns-2,Orders
  15,web,B,2,db,Shop
  16,mail,B,3,dns-1|dns-2,Email
  """

// The machines of small_manifest.
pub type SmallId = MachineId where it < 5
pub const storage: MachineId = 0
pub const names: MachineId = 1
pub const database: MachineId = 2
pub const mail: MachineId = 3
pub const web: MachineId = 4

// Five machines, with two to a cart. Two of the tags end in 1.
pub fn small_manifest(mail_needs: List<Need> = [[storage], [names]]) -> Manifest {
  machines: List<Machine> = [
    machine("T-11", "storage", [], []),
    machine("T-21", "names", [], ["DNS"]),
    machine("T-32", "database", [[storage]], ["Orders"]),
    machine("T-43", "mail", mail_needs, ["Email"]),
    machine("T-54", "web", [[database]], ["Shop", "Orders"]),
  ]
  Manifest.from_ordered(machines, 2) else panic("they are in order")
}

fn machine(tag: Str, name: Str, needs: List<Need>, services: List<Text>) -> Machine {
  Machine { tag, name, rack: "A", slot: tag, needs, services }
}

// Six machines, and some steps to try on them. Each of `needs` is a machine and its choices, of
// which only the earlier machines count. Each of `services` is a machine and a service's number.
pub data Scenario {
  needs: List<(BelowSix, List<BelowSix>)>,
  services: List<(BelowSix, BelowSix)>,
  steps: List<(Action, BelowSix)>,
}

// The dock after each step.
pub fn Scenario.docks(self) -> List<Dock> {
  var machines = List.filled_by(6, id => machine("{id}", "m{id}", [], []))
  for (id, choices) in @needs {
    earlier = choices.filter(choice => choice < id).map(choice => MachineId(choice))
    if not earlier.is_empty() { machines[id].needs.push(earlier) }
  }

  for (id, number) in @services { machines[id].services.push("s{number}") }

  var dock = Dock(Manifest.from_ordered(machines, 2) else panic("they are in order"))
  var docks = List<Dock>()
  for (action, id) in @steps {
    dock.apply(action, id)
    docks.push(dock)
  }

  docks
}
