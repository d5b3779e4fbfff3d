// Sorts the machines into their places on the map, in the order that they're drawn.
import extra/text_order
import ./dock { Dock, Place }
import ./manifest { MachineId, Manifest }

pub data Tally { on_truck: Size, parked: Size, inside: Size, running: Size, written_off: Size }
pub data Cart { key number: Int, load: List<MachineId> }
pub data Rack { key name: Text, machines: List<MachineId> }

// Those that are running are counted as inside too.
pub fn tally(dock: Dock) -> Tally {
  Tally {
    on_truck: dock.places.count(place => place == :truck),
    parked: dock.places.count(place => place.is_parked()),
    inside: dock.places.count(place => place.has_gone_inside()),
    running: dock.places.count(place => place == :running),
    written_off: dock.places.count(place => place.is_written_off()),
  }
}

// The machines in one kind of place, in the order of their tags.
pub fn machines_where(dock: Dock, is_wanted: fn(Place) -> Bool) -> List<MachineId> {
  dock.manifest.ids()
    .filter(id => is_wanted(dock.places[id]))
    .sorted_by(id => text_order.sort_key(dock.manifest.machines[id].tag))
}

// The carts that have anything on them, each with its machines in their waiting order.
pub fn carts(dock: Dock) -> List<Cart> {
  var loads = Map<Int, List<MachineId>>()
  for id in dock.waiting() {
    :cart(number) = dock.places[id] else panic("only a parked machine waits")
    loads.get_or_insert(number, []).push(id)
  }

  loads.map((number, load) => Cart { number, load }).sorted_by(cart => cart.number)
}

// Each rack has the machines that belong in it, from the top slot down.
pub fn racks(manifest: Manifest) -> List<Rack> {
  var racked = Map<Text, List<MachineId>>()
  for id in reverse manifest.ids()
      .sorted_by(id => text_order.sort_key(manifest.machines[id].slot)) {
    racked.get_or_insert(manifest.machines[id].rack, []).push(id)
  }

  racked
    .map((name, machines) => Rack { name, machines })
    .sorted_by(rack => text_order.sort_key(rack.name))
}
