// Reads a manifest from CSV, or from cells that were copied out of a spreadsheet.
import csv
import unicode
import ./manifest { CartSize, Machine, MachineId, Manifest, tags_are_distinct }
import ./slots { Span }
import ./tags

part reading/rows, reading/row_checks, reading/needs, reading/ordering

pub const sample_text: Str = embed "sample.csv"
pub const usual_cart_size: CartSize = 4

pub data Problem { line: Size, message: Text }
pub type Reading = usable(Manifest) | faulty(List<Problem>)

data Faults { problems: List<Problem> }

pub fn sample() -> Manifest {
  :usable(manifest) = parse(sample_text, usual_cart_size) else panic("the sample is faulty")
  manifest
}

pub fn parse(text: Str, cart_size: CartSize) -> Reading {
  // This isn't a rule of every Manifest, since an older save that breaks it still has to open.
  claim if result is :usable(manifest) { have_their_own_units(manifest.machines) }

  machines = read_machines(text) catch e {
    return match e {
      Faults(faults) => :faulty(faults.problems.sorted_by(problem => problem.line))
      csv.ParseError(error) =>
        :faulty([Problem { line: error.line, message: "This isn't CSV: {error.kind.message()}." }])
    }
  }

  :usable(Manifest.from_ordered(machines, cart_size) else panic("they were checked and ordered"))
}

spec fn have_their_own_units(machines: [Machine]) -> Bool {
  every id, machine in machines {
    every other_id, other in machines { id == other_id or not collide(machine, other) }
  }
}

spec fn collide(machine: Machine, other: Machine) -> Bool {
  machine.rack == other.rack and slots.share_a_unit(machine.slot, other.slot)
}

fn read_machines(text: Str) -> List<Machine> {
  // A shared tag is reported as a problem, so it never gets as far as Manifest.from_ordered.
  claim if succeeds { tags_are_distinct(result) }
  claim if succeeds { have_their_own_units(result) }

  rows = read_rows(text)
  refuse_any(rows.flat_map(blanks) + repeats(rows) + shared_slots(rows) + slipped_needs(rows))
  needs = look_up_needs(rows)
  ids = number_in_order(rows, needs)
  machines = ids.map((at, _) => Machine {
    ..rows[at].machine,
    needs: needs[at].map(need => need.map(choice => ids.get(choice) else panic("it's numbered"))),
  })

  // The machines are just the rows in another order, so what was checked of those holds of these.
  prove every id, machine in machines {
    listed = rows[ids.keys()[id]].machine
    machine.rack == listed.rack and machine.slot == listed.slot
  }

  machines
}

fn refuse_any(problems: List<Problem>) {
  if not problems.is_empty() { fail Faults { problems } }
}

fn fault(line: Size, message: Str) -> Faults { Faults { problems: [Problem { line, message }] } }
