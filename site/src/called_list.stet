// The parked machines whose turn has come.
import icons { Icon }
import ./desk

pub view CalledList() {
  <section class="called" class.has-calls={not desk.called.is_empty()} aria-labelledby="called">
    <h2 id="called"><Icon name={icons.megaphone}/>"Called forward "<b>"{desk.called.size}"</b></h2>
    if desk.dock.waiting.is_empty() {
      <p>"A parked machine is called here once all that it needs has gone inside."</p>
    } else if desk.called.is_empty() {
      <p>
        "{desk.dock.waiting.size.with_noun("machine is", "machines are")} parked, and none is ready."
      </p>
    } else {
      <ol>
        for id in desk.called {
          machine = desk.machines[id]
          :cart(cart) = desk.dock.places[id] else panic("only a parked machine is called")
          <li class.next={desk.next_called == id}>
            <span><strong>{machine.name}</strong><small>" {machine.tag} "</small></span>
            <b>"Cart {cart}"</b>
          </li>
        }
      </ol>
    }
  </section>
}
