// The rules of the loading dock: where each machine is, and what may happen to it next.
import json { Json }
import ./manifest { MachineId, Manifest, Need }

part proofs/dock

// A machine that is running is inside too. One that's lost or set aside has been written off. One
// that's set aside has the number of the cart that it left, or none if it left its rack.
pub type Place = truck | cart(number: Int) | inside | running | lost | set_aside(cart: Int?)

pub type Damage = unharmed | scuffed | dented | broken

pub type Action = check_in | send_in | mark_running | record_damage | write_off | put_back
pub Action is Json

pub fn Place.is_parked(self) -> Bool { self is :cart(_) }
pub fn Place.has_gone_inside(self) -> Bool { self is :inside | :running }
pub fn Place.is_received(self) -> Bool { self is not :truck | :lost }
pub fn Place.is_set_aside(self) -> Bool { self is :set_aside(_) }
pub fn Place.is_written_off(self) -> Bool { self is :lost | :set_aside(_) }

pub table worse(damage: Damage) -> Damage {
  :unharmed          => :scuffed
  :scuffed           => :dented
  :dented or :broken => :broken
}

pub type Dock {
  pub readonly manifest: Manifest,
  pub readonly places: List<Place>,
  pub readonly damage: List<Damage>,
  // Every machine that has ever been parked, in the order that they came off the truck.
  pub readonly turns: List<MachineId>,
}
  // Every machine is in exactly one place.
  claim @places.size == @manifest.machines.size and @damage.size == @places.size
  // A machine that's on a cart, or was set aside from one, has a turn, and no machine has two.
  claim every id in @turns { id < @places.size and @places[id].is_received() }
  claim every id, place in @places {
    place is not :cart(_) | :set_aside(some(_)) or @turns.has(id)
  }
  claim every later in 0..@turns.size {
    every earlier in 0..later { @turns[earlier] != @turns[later] }
  }
  // No machine is ever inside with an unmet need.
  claim every id in 0..@places.size {
    if @places[id].has_gone_inside() {
      every need in @manifest.machines[id].needs {
        any choice in need { @places[choice].has_gone_inside() }
      }
    }
  }
  // No cart is overloaded.
  claim every cart: Int { load(@places, cart) <= @manifest.cart_size }

fn load(places: [Place], cart: Int) -> Int { places.count(place => place == :cart(cart)) }

pub fn Dock.new(manifest: Manifest) -> Dock {
  claim identical(result.manifest, manifest)
  claim every place in result.places { place == :truck }
  claim every grade in result.damage { grade == :unharmed }

  count = manifest.machines.size
  Dock {
    manifest,
    places: List.filled(count, Place.truck),
    damage: List.filled(count, Damage.unharmed),
    turns: [],
  }
}

// The waiting line, starting with the machine that came off the truck first.
pub fn Dock.waiting(self) -> List<MachineId> {
  // It has each parked machine once, and no other.
  claim every id in result { id < @places.size }
  claim every id in 0..@places.size { result.has(id) == @places[id].is_parked() }
  claim every later in 0..result.size {
    every earlier in 0..later { result[earlier] != result[later] }
  }

  @turns.filter(id => @places[id].is_parked())
}

pub fn Dock.meets(self, need: Need) -> Bool {
  need.any(choice => @places[choice].has_gone_inside())
}

// Whether all of the machine's needs are met.
fn Dock.is_ready(self, id: MachineId) -> Bool {
  require id < @places.size
  claim never panics
  claim result == every need in @manifest.machines[id].needs {
    any choice in need { @places[choice] is :inside | :running }
  }

  @manifest.machines[id].needs.all(need => @meets(need))
}

// Whether the machine has a need that no choice but `provider` meets.
pub fn Dock.relies_on(self, id: MachineId, provider: MachineId) -> Bool {
  @manifest.machines[id].needs.any(
    need => need.has(provider)
      and need.all(choice => choice == provider or not @places[choice].has_gone_inside())
  )
}

// Finds a machine that's inside, and would have an unmet need without this one.
pub fn Dock.first_relying_on(self, provider: MachineId) -> MachineId? {
  claim never panics
  claim (result is none) == @can_do_without(provider)
  claim if result is some(id) {
    @places.get(id) is some(:inside | :running) and not @is_ready_without(id, provider)
  }

  for id, place in @places {
    if place.has_gone_inside() and @relies_on(id, provider) { return id }
  }

  none
}

spec fn Dock.can_do_without(self, provider: MachineId) -> Bool {
  every id, place in @places {
    place is not :inside | :running or @is_ready_without(id, provider)
  }
}

spec fn Dock.is_ready_without(self, id: MachineId, provider: MachineId) -> Bool {
  every need in @manifest.machines[id].needs {
    any choice in need { choice != provider and @places[choice] is :inside | :running }
  }
}

// The parked machines whose turn has come, starting with the one that has waited longest. This is
// worked out and never stored, so it can't fall out of step with the places.
pub fn Dock.called(self) -> List<MachineId> {
  claim every id in 0..@places.size {
    result.has(id)
      == (@places[id] is :cart(_) and every need in @manifest.machines[id].needs {
        any choice in need { @places[choice] is :inside | :running }
      })
  }

  // Each is listed once, and none is listed ahead of one that has waited longer.
  claim every id in result { @waiting().has(id) }
  claim every later in 0..result.size {
    every earlier in 0..later { @has_waited_longer(result[earlier], result[later]) }
  }

  @waiting().filter(id => @is_ready(id))
}

spec fn Dock.has_waited_longer(self, id: MachineId, other: MachineId) -> Bool {
  @waiting().find(id) is some(ahead) and @waiting().find(other) is some(behind) and ahead < behind
}

pub fn Dock.allows(self, action: Action, id: MachineId) -> Bool {
  claim result == match (action, @places.get(id)) {
    (:check_in, some(:truck | :lost)) | (:mark_running, some(:inside)) => true
    (:send_in, some(:cart(_))) => @called().has(id)
    (:record_damage, some(:cart(_) | :inside | :running | :set_aside(_))) => @damage[id] != :broken
    (:write_off, some(:truck | :cart(_))) => true
    (:write_off, some(:inside | :running)) => @can_do_without(id)
    (:put_back, some(:set_aside(some(_)))) => true
    (:put_back, some(:set_aside(none))) => @is_ready(id)
    else => false
  }

  place = @places.get(id) else return false
  match action {
    :check_in => not place.is_received()
    :send_in => place.is_parked() and @is_ready(id)
    :mark_running => place == :inside
    :record_damage => place.is_received() and @damage[id] != :broken
    :write_off => not place.is_written_off() and @first_relying_on(id) is none
    :put_back => place is :set_aside(cart) and (cart is not none or @is_ready(id))
  }
}

// Does nothing unless the dock allows the action. With `must_park`, a check-in parks its machine
// even if all of its needs are met.
pub fn Dock.apply(edit self, action: Action, id: MachineId, must_park: Bool = false) {
  claim if not old @allows(action, id) { identical(self, old self) }
  claim identical(@manifest, old @manifest)
  claim never panics
  claim terminates

  // No other machine moves or is damaged.
  claim every other in 0..@places.size {
    other == id or (@places[other] == old @places[other] and @damage[other] == old @damage[other])
  }

  // No other step adds damage or wipes it out.
  claim action == :record_damage or @damage == old @damage

  claim if old @allows(action, id) {
    match action {
      :check_in if old @is_ready(id) and not must_park => @places[id] == :inside
      :check_in => @waiting().last() == id
        and @places[id] is :cart(cart)
        and (old self).is_lowest_with_room(cart)
      :send_in => @places[id] == :inside
      :mark_running => @places[id] == :running
      :record_damage => @places == old @places and Int(@damage[id]) == Int(old @damage[id]) + 1
      :write_off => @places[id] == match old @places[id] {
        :truck => :lost
        :cart(number) => :set_aside(number)
        else => :set_aside(none)
      }
      :put_back => match old @places[id] {
        :set_aside(some(left)) if (old self).has_room_on(left) => @places[id] == :cart(left)
        :set_aside(some(_)) => @places[id] is :cart(cart) and (old self).is_lowest_with_room(cart)
        else => @places[id] == :inside
      }
    }
  }

  // A machine joins the line at its back, and the others keep their order when one leaves or is put
  // back.
  claim match (old @places.get(id), @places.get(id)) {
    (some(:truck | :lost), some(:cart(_))) => @waiting() == old @waiting() + [id]
    (some(:cart(_)), some(:inside | :set_aside(_))) => @waiting() == (old self).waiting_without(id)
    (some(:set_aside(_)), some(:cart(_))) => @waiting_without(id) == old @waiting()
    else => @waiting() == old @waiting()
  }

  // Only a check-in that parks its machine gives out a turn, and none is ever lost or moved.
  claim @turns == match (old @places.get(id), @places.get(id)) {
    (some(:truck | :lost), some(:cart(_))) => old @turns + [id]
    else => old @turns
  }

  if not @allows(action, id) { return }
  match action {
    :check_in if @is_ready(id) and not must_park => @places[id] = :inside
    :check_in => {
      @places[id] = :cart(@first_cart_with_room())
      @turns.push(id)
    }
    :send_in => @places[id] = :inside
    :mark_running => @places[id] = :running
    :record_damage => @damage[id] = worse(@damage[id])
    :write_off if @places[id] == :truck => @places[id] = :lost
    :write_off if @places[id] is :cart(number) => @places[id] = :set_aside(number)
    :write_off => @places[id] = :set_aside(none)
    :put_back if @places[id] is :set_aside(some(left)) => {
      // Its cart may have filled up since it left.
      is_full = load(@places, left) >= @manifest.cart_size
      @places[id] = :cart(if is_full { @first_cart_with_room() } else { left })
    }
    :put_back => @places[id] = :inside
  }

  proof others_keep_their_order(old @turns, old @places, @places, id)
}

spec fn Dock.waiting_without(self, id: MachineId) -> [MachineId] {
  @waiting().filter(other => other != id)
}

spec fn Dock.has_room_on(self, cart: Int) -> Bool {
  @places.count_of(:cart(cart)) < @manifest.cart_size
}

// The carts are numbered from 1.
spec fn Dock.is_lowest_with_room(self, cart: Int) -> Bool {
  cart >= 1
    and @has_room_on(cart)
    and every lower in 1..cart { @places.count_of(:cart(lower)) == @manifest.cart_size }
}

fn Dock.first_cart_with_room(self) -> Int {
  claim @is_lowest_with_room(result)

  // The carts are all counted in one pass, since this runs for each parked machine in a replay.
  var loads = Map<Int, Int>()
  for at, place in @places {
    invariant every number: Int { (loads.get(number) else 0) == load(@places[..at], number) }

    if place is :cart(number) { loads.get_or_insert(number, 0) += 1 }
  }

  var cart = 1
  while (loads.get(cart) else 0) >= @manifest.cart_size {
    // Each full cart has a machine on it, so the search can't pass more carts than there are
    // machines.
    invariant cart - 1 <= @places.count(place => place is :cart(number) and number < cart)
    decreases @places.size + 1 - cart

    cart += 1
  }

  cart
}
