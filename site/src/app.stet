import icons { Icon }
import widgets/dialog
import widgets/shortcuts { KeyCaps }
import ./called_list { CalledList }
import ./desk
import ./floor_view { Floor }
import ./key_row { KeyRow }
import ./keyboard { Command }
import ./manifest_sheet { ManifestSheet }
import ./quiet_line { QuietLine }
import ./report_sheet { ReportSheet }
import ./sign_view { BigSign }
import ./sound
import ./tag_field { TagField }

// No key or button erases a move without first asking whether it may.
claim before desk.start(_) { manifest_sheet.may_erase returned true }

view Page() {
  // The page stays light whatever the device prefers, because it's read in the sun.
  <div class="page light" on.keydown={keyboard.press(event)}>
    <header class="top">
      <h1><Icon name={icons.truck}/>"Dock check-in"</h1>
      <div class="row end">
        <TopButton command={:manifest}/>
        <TopButton command={:report}/>
        <TopButton command={:sound} state={if sound.is_on { " on" } else { " off" }}/>
      </div>
    </header>
    <main>
      if desk.is_unreadable {
        <p class="alert danger" role="alert">
          "The saved move couldn't be read, so this is the sample."
        </p>
      }
      <div class="stage"><BigSign/><CalledList/></div>
      <div class="controls"><TagField/><KeyRow/></div>
      <QuietLine/>
      <Floor/>
    </main>
    if desk.sheet == some(:manifest) { <ManifestSheet on.close={close_sheet()}/> }
    if desk.sheet == some(:report) { <ReportSheet on.close={close_sheet()}/> }
    <dialog.ConfirmDialog/>
  </div>
}

fn close_sheet() {
  desk.show_sheet(none)
  Window.focus("tag")
}

view TopButton(command: Command, state: Str = "") {
  <button class="ghost small" aria-label="{command.label}{state}" on.click={keyboard.run(command)}>
    <KeyCaps keys={command.keys}/>"{command.label}{state}"
  </button>
}
