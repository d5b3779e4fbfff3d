// Decides what each key does. The commands are on arrows and F keys, which can never be part of a
// tag.
import widgets/shortcuts
import ./desk
import ./sound

pub table Command | keys: Str | label: Str {
  send_in         | "right"   | "Send in"
  mark_running    | "up"      | "Running"
  record_damage   | "down"    | "Damage"
  write_off       | "f9"      | "Write off"
  put_back        | "f10"     | "Put back"
  undo            | "left"    | "Undo"
  clear           | "escape"  | "Clear"
  manifest        | "f2"      | "Manifest"
  report          | "f4"      | "Report"
  sound           | "f8"      | "Sound"
}

pub fn press(event: KeyEvent) {
  if event.key == "Enter" {
    // With nothing typed, Enter belongs to whichever button has the focus.
    if not desk.typed.is_blank() { event.prevent_default() }
    desk.act(:check_in)
  } else if command_for(event) is some(command) {
    event.prevent_default()

    // A key that's held down acts once, so leaning on one can't undo the morning.
    if not event.repeat { run(command) }
  } else if not event.in_text_field {
    redirect_to_tag(event)
  }
}

fn command_for(event: KeyEvent) -> Command? {
  keys = try shortcuts.keys_of(event)
  if keys == "mod+z" { return Command.undo }

  // Shift may still be down from the tag's last character.
  unshifted = keys.strip_prefix("shift+") else keys
  Command.all.first_where(command => command.keys == unshifted)
}

pub fn run(command: Command) {
  match command {
    :send_in => desk.act(:send_in)
    :mark_running => desk.act(:mark_running)
    :record_damage => desk.act(:record_damage)
    :write_off => desk.act(:write_off)
    :put_back => desk.act(:put_back)
    :undo => desk.undo()
    :clear => desk.set_typed("")
    :manifest => desk.show_sheet(:manifest)
    :report => desk.show_sheet(:report)
    :sound => sound.toggle()
  }
}

// Typing reaches the tag even when a stray click or Tab has taken the focus from its field.
fn redirect_to_tag(event: KeyEvent) {
  if is_typing(event) {
    event.prevent_default()
    desk.set_typed(desk.typed + event.key)
  } else if event.key == "Backspace" {
    event.prevent_default()
    desk.set_typed(desk.typed.first_bytes(max(desk.typed.size - 1, 0)))
  } else {
    return
  }

  Window.focus("tag")
  Window.place_caret("tag", desk.typed)
}

// A space is left out, since it presses buttons and means nothing in a tag.
pub fn is_typing(event: KeyEvent) -> Bool {
  event.key.char_count() == 1 and event.key != " " and not (event.ctrl or event.meta or event.alt)
}
