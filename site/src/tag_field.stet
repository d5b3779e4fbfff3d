// The field that tags are typed in, with a preview of what they match.
import ./desk
import ./name_or_tag { NameOrTag }

pub view TagField() {
  <div class="entry">
    <label for="tag">"Tag"</label>
    // Tab selects all of a field, and the next character would then replace a half-typed tag.
    <input
      id="tag"
      autofocus
      autocomplete="off"
      spellcheck="false"
      value={desk.typed}
      on.focus={Window.place_caret("tag", desk.typed)}
      on.input={desk.set_typed(value)}
    />
    if desk.matches is some(matches) {
      <p class="preview">
        match matches {
          [] => "No match"
          [id] => <strong>
            <NameOrTag name={desk.machines[id].name} tag={desk.machines[id].tag}/>
          </strong>
          else => "{matches.size} match"
        }
      </p>
    }
  </div>
}
