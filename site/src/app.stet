import icons { Icon }
import ./called_list { CalledList }
import ./floor_view { Floor }
import ./key_row { KeyRow }
import ./keyboard
import ./quiet_line { QuietLine }
import ./sign_view { BigSign }
import ./tag_field { TagField }

view Page() {
  // The page stays light whatever the device prefers, because it's read in the sun.
  <div class="page light" on.keydown={keyboard.press(event)}>
    <header class="top">
      <h1><Icon name={icons.truck}/>"Dock check-in"</h1>
    </header>
    <main>
      <div class="stage"><BigSign/><CalledList/></div>
      <div class="controls"><TagField/><KeyRow/></div>
      <QuietLine/>
      <Floor/>
    </main>
  </div>
}
