// The parked machines whose turn has come.
import icons { Icon }
import ./asset_tag { AssetTag }
import ./desk

// A longer name has a line to itself, above its tag and its cart.
const most_letters_beside_cart = 10

pub view CalledList() {
  <section class="called" class.has-calls={not desk.called.is_empty()} aria-labelledby="called">
    <h2 id="called"><Icon name={icons.megaphone}/>"Called forward "<b>"{desk.called.size}"</b></h2>
    if desk.dock.waiting().is_empty() {
      <p>"A parked machine is called here once all that it needs has gone inside."</p>
    } else if desk.called.is_empty() {
      <p>
        "{desk.dock.waiting().size.with_noun("machine is", "machines are")} parked, and none is ready."
      </p>
    } else {
      <ol>
        for id in desk.called {
          machine = desk.machines[id]
          :cart(cart) = desk.dock.places[id] else panic("only a parked machine is called")
          <li
            class.next={desk.next_called == id}
            class.has-long-name={machine.name.char_count() > most_letters_beside_cart}
          >
            <strong>{machine.name}</strong>
            <small>" "<AssetTag tag={machine.tag}/>" "</small>
            <b>"Cart {cart}"</b>
          </li>
        }
      </ol>
    }
  </section>
}
