// The four arrows and F9 or F10, each with what it would act on if it were pressed now.
import widgets/shortcuts { KeyCaps }
import ./asset_tag { AssetTag }
import ./desk
import ./dock { Action }
import ./keyboard { Command }
import ./manifest { MachineId }

type Target = machine(MachineId) | typing

pub view KeyRow() {
  <div class="keys">
    <Key command={:send_in} target={allowed_target(:send_in)}/>
    <Key command={:mark_running} target={allowed_target(:mark_running)}/>
    <Key command={:record_damage} target={allowed_target(:record_damage)}/>
    <Key command={:undo} target={undo_target()}/>
    if desk.target_of(:put_back) is some(id) and desk.dock.places[id].is_set_aside() {
      <Key command={:put_back} target={allowed_target(:put_back)}/>
    } else {
      <Key command={:write_off} target={allowed_target(:write_off)}/>
    }
  </div>
}

// A key with no target can still be pressed, and the sign then says why nothing happened.
view Key(command: Command, target: Target?) {
  <button
    class="plain key-{command.name}"
    class.is-live={target is not none}
    on.click={
      keyboard.run(command)
      Window.focus("tag")
    }
  >
    <KeyCaps keys={command.keys}/>
    <span>
      <strong>{command.label}</strong>
      match target {
        some(:machine(id)) => {
          <small>" {desk.machines[id].name} "</small>
          <b><AssetTag tag={desk.machines[id].tag}/></b>
        }
        some(:typing) => <small>" typing"</small>
        none => <small>" —"</small>
      }
    </span>
  </button>
}

fn allowed_target(action: Action) -> Target? {
  id = try desk.target_of(action)
  if not desk.dock.allows(action, id) { return none }
  Target.machine(id)
}

fn undo_target() -> Target? {
  if not desk.typed.is_blank() { return Target.typing }
  Target.machine((try desk.current.log.last()).machine)
}
