import ./manifest { Machine, MachineId, Manifest, Need }

pub const storage: MachineId = 0
pub const names: MachineId = 1
pub const database: MachineId = 2
pub const mail: MachineId = 3
pub const web: MachineId = 4

// Five machines, with two to a cart. Two of the tags end in 1.
pub fn small_manifest(mail_needs: List<Need> = [[storage], [names]]) -> Manifest {
  machines: List<Machine> = [
    machine("T-11", "storage", [], []),
    machine("T-21", "names", [], ["DNS"]),
    machine("T-32", "database", [[storage]], ["Orders"]),
    machine("T-43", "mail", mail_needs, ["Email"]),
    machine("T-54", "web", [[database]], ["Shop", "Orders"]),
  ]
  Manifest.from_ordered(machines, 2) else panic("they are in order")
}

fn machine(tag: Str, name: Str, needs: List<Need>, services: List<Text>) -> Machine {
  Machine { tag, name, rack: "A", slot: tag, needs, services }
}
