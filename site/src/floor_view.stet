// A map of where every machine is: the truck, the carts, the racks and what's written off.
import icons { Icon }
import ./asset_tag { AssetTag }
import ./desk
import ./floor
import ./manifest { MachineId }
import ./name_or_tag { NameOrTag }

pub view Floor() {
  live tally = floor.tally(desk.dock)
  live stuck = desk.is_stuck.count(it => it)
  live lost = floor.machines_where(desk.dock, place => place == :lost)
  live set_aside = floor.machines_where(desk.dock, place => place.is_set_aside())

  // In a small window the whole page would scroll, and take the sign out of sight.
  task follow_the_sign {
    restart on desk.answer

    id = desk.answer.machine() else return
    if Window.matches_media("(width > 56rem) and (height > 38rem)") {
      Window.scroll_into_view("box-{id}")
    }
  }

  <div
    class="floor"
    class.mostly-parked={@tally.parked > @tally.on_truck}
    class.has-write-offs={@tally.written_off > 0}
  >
    <Zone title="On the truck" count={@tally.on_truck}><Truck/></Zone>
    <Zone title="On carts" count={@tally.parked}><Carts/></Zone>
    <Zone title="Inside" count={@tally.inside} aside="{@tally.running} running"><Racks/></Zone>
    if @tally.written_off > 0 {
      <div class="write-offs">
        <WrittenOff title="Lost" kind="lost" ids={@lost}/>
        <WrittenOff title="Set aside" kind="set-aside" ids={@set_aside}/>
        if @stuck > 0 { <p class="stuck-total"><StuckMark/>"{@stuck} stuck"</p> }
      </div>
    }
  </div>
}

view Zone(title: Str, count: Int, aside: Str = "", children: view()) {
  <section class="zone">
    <h2>"{title} "<b>"{count}"</b><small>" {aside}"</small></h2>
    // Tab reaches this, so that Page Down can scroll through a long manifest.
    <div class="contents" role="group" aria-label={title} tabindex="0">children()</div>
  </section>
}

view Truck() {
  live ids = floor.machines_where(desk.dock, place => place == :truck)

  if @ids.is_empty() { <p>"The truck is empty."</p> }
  <ul class="truck">
    for id in @ids {
      <MachineBox id={id}><AssetTag tag={desk.machines[id].tag}/></MachineBox>
    }
  </ul>
}

view Carts() {
  if desk.dock.waiting().is_empty() { <p>"Nothing is parked."</p> }
  <div class="carts">
    for cart in floor.carts(desk.dock) {
      <div class="cart">
        <h3>"Cart {cart.number}"</h3>
        <ul>
          for id in cart.load {
            <MachineBox id={id}><NameAndTag id={id}/></MachineBox>
          }
        </ul>
      </div>
    }
  </div>
}

view Racks() {
  <div class="racks">
    for rack in floor.racks(desk.current.manifest) {
      inside = rack.machines.count(id => desk.dock.places[id].has_gone_inside())
      <div class="rack">
        <h3><span>"Rack {rack.name}"</span><small>" {inside} of {rack.machines.size}"</small></h3>
        <ul>
          for id in rack.machines {
            machine = desk.machines[id]
            if desk.dock.places[id].has_gone_inside() {
              <MachineBox id={id}>
                <small>"{machine.slot} "</small>
                <NameOrTag name={machine.name} tag={machine.tag}/>
              </MachineBox>
            } else {
              <li class="gap"><small>{machine.slot}</small></li>
            }
          }
        </ul>
      </div>
    }
  </div>
}

view WrittenOff(title: Str, kind: Literal, ids: [MachineId]) {
  if ids.is_empty() { return }
  <Zone title={title} count={ids.size}>
    <ul class={kind}>
      for id in ids {
        <MachineBox id={id}><NameAndTag id={id}/></MachineBox>
      }
    </ul>
  </Zone>
}

view NameAndTag(id: MachineId) {
  <span class="label">{desk.machines[id].name}</span>" "<AssetTag tag={desk.machines[id].tag}/>
}

view StuckMark() {
  <span class="stuck-mark"><Icon name={icons.ban}/></span>
}

view MachineBox(id: MachineId, children: view()) {
  live is_called = desk.called.has(id)
  live is_stuck = desk.is_stuck[id]
  live is_running = desk.dock.places[id] == :running

  <li
    id="box-{id}"
    class="box"
    class.is-running={@is_running}
    class.is-called={@is_called}
    class.is-stuck={@is_stuck}
    class.is-lit={desk.highlighted.has(id)}
  >
    children()
    if desk.dock.damage[id] != :unharmed {
      <span class="harm"><Icon name={icons.triangle_alert}/></span>
      <span class="sr-only">" {desk.dock.damage[id].name}"</span>
    }
    if @is_called {
      <Icon name={icons.megaphone}/><span class="sr-only">" called"</span>
    }
    if @is_stuck {
      <StuckMark/><span class="sr-only">" stuck"</span>
    }
    if @is_running {
      <Icon name={icons.power}/><span class="sr-only">" running"</span>
    }
  </li>
}
