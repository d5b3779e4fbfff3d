import ./manifest { Machine, MachineId, Manifest }

pub const storage: MachineId = 0
pub const names: MachineId = 1
pub const database: MachineId = 2
pub const mail: MachineId = 3
pub const web: MachineId = 4

// Five machines, with two to a cart. Two of the tags end in 1.
pub fn small_manifest() -> Manifest {
  machines: List<Machine> = [
    machine("T-11", "storage", [], []),
    machine("T-21", "names", [], ["DNS"]),
    machine("T-32", "database", [storage], ["Orders"]),
    machine("T-43", "mail", [storage, names], ["Email"]),
    machine("T-54", "web", [database], ["Shop", "Orders"]),
  ]
  Manifest.from_ordered(machines, 2) else panic("they are in order")
}

fn machine(tag: Str, name: Str, needs: List<MachineId>, services: List<Text>) -> Machine {
  Machine { tag, name, rack: "A", slot: tag, needs, services }
}
