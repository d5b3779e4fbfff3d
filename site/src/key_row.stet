// The four arrows, each with what it would act on if it were pressed now.
import widgets/shortcuts { KeyCaps }
import ./desk
import ./dock { Action }
import ./keyboard { Command }

pub view KeyRow() {
  <div class="keys">
    <Key command={:send_in} target={allowed_target(:send_in)}/>
    <Key command={:mark_running} target={allowed_target(:mark_running)}/>
    <Key command={:record_damage} target={allowed_target(:record_damage)}/>
    <Key command={:undo} target={undo_target()}/>
  </div>
}

// A key with no target can still be pressed, and the sign then says why nothing happened.
view Key(command: Command, target: Text?) {
  <button
    class="plain key-{command.name}"
    class.is-live={target is not none}
    on.click={
      keyboard.run(command)
      Window.focus("tag")
    }
  >
    <KeyCaps keys={command.keys}/>
    <span><strong>{command.label}</strong><small>" {target else "—"}"</small></span>
  </button>
}

fn allowed_target(action: Action) -> Text? {
  id = try desk.target_of(action)
  if not desk.dock.allows(action, id) { return none }
  desk.machines[id].name
}

fn undo_target() -> Text? {
  if not desk.typed.is_blank() { return "typing" }
  desk.machines[(try desk.current.log.last()).machine].name
}
