import icons { Icon }
import widgets/dialog
import widgets/shortcuts { KeyCaps }
import ./called_list { CalledList }
import ./desk
import ./floor_view { Floor }
import ./key_row { KeyRow }
import ./keyboard { Command }
import ./manifest_sheet { ManifestSheet }
import ./quiet_line { QuietLine }
import ./report_sheet { ReportSheet }
import ./sign_view { BigSign }
import ./tag_field { TagField }

view Page() {
  // The page stays light whatever the device prefers, because it's read in the sun.
  <div class="page light" on.keydown={keyboard.press(event)}>
    <header class="top">
      <h1><Icon name={icons.truck}/>"Dock check-in"</h1>
      <div class="row end"><TopButton command={:manifest}/><TopButton command={:report}/></div>
    </header>
    <main>
      <div class="stage"><BigSign/><CalledList/></div>
      <div class="controls"><TagField/><KeyRow/></div>
      <QuietLine/>
      <Floor/>
    </main>
    if desk.sheet == some(:manifest) { <ManifestSheet on.close={close_sheet()}/> }
    if desk.sheet == some(:report) { <ReportSheet on.close={close_sheet()}/> }
    <dialog.ConfirmDialog/>
  </div>
}

fn close_sheet() {
  desk.show_sheet(none)
  Window.focus("tag")
}

view TopButton(command: Command) {
  <button class="ghost small" aria-label={command.label} on.click={keyboard.run(command)}>
    <KeyCaps keys={command.keys}/>{command.label}
  </button>
}
