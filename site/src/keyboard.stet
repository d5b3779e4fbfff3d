// Decides what each key does.
import ./desk

pub fn press(event: KeyEvent) {
  // With nothing typed, Enter belongs to whichever button has the focus.
  if event.key == "Enter" and not desk.typed.is_empty() {
    event.prevent_default()
    desk.check_in()
  } else if not event.in_text_field {
    redirect_to_tag(event)
  }
}

// Typing reaches the tag even when a stray click or Tab has taken the focus from its field.
fn redirect_to_tag(event: KeyEvent) {
  if is_typing(event) {
    event.prevent_default()
    desk.set_typed(desk.typed + event.key)
  } else if event.key == "Backspace" {
    event.prevent_default()
    desk.set_typed(desk.typed.first_bytes(max(desk.typed.size - 1, 0)))
  } else {
    return
  }

  Window.focus("tag")
  Window.place_caret("tag", desk.typed)
}

// A space is left out, since it presses buttons and means nothing in a tag.
fn is_typing(event: KeyEvent) -> Bool {
  event.key.char_count() == 1 and event.key != " " and not (event.ctrl or event.meta or event.alt)
}
