// The dialog in which another manifest is pasted.
import browser
import storage
import extra/code_view { CodeField, Mark }
import widgets/dialog { Dialog }
import widgets/shortcuts { KeyCaps }
import ./corrections
import ./desk
import ./floor
import ./manifest { CartSize, Manifest }
import ./manifest_text { Problem }
import ./separator

const most_problems_shown = 4

live last_used = storage.slot(
  "manifest-text",
  "{manifest_text.sample_text}",
  area: :unsent,
  on.outside_change: @text = saved_text(),
)

// The field's text is saved as it's written, so that neither a stray Escape nor a reload loses it.
live draft =
  storage.slot("manifest-draft", "", area: :unsent, on.outside_change: @text = saved_text())

var text: Text = saved_text()

fn saved_text() -> Text { @draft.found else @last_used.value }

action replace_text(replacement: Text) {
  skip if running

  is_own_work = @text != @last_used.value and @text != manifest_text.sample_text
  if is_own_work and not await may_discard() { return }
  @text = replacement
  @draft.set(@text)
  Window.focus("machines")
}

fn may_discard() -> Bool {
  await dialog.confirm(
    "Discard what you've written?",
    accept: "Discard it",
    decline: "Keep it",
    is_destructive: true,
  )
}

pub view ManifestSheet(on.close) {
  var cart_size: CartSize? = desk.current.manifest.cart_size
  live reading = manifest_text.parse(@text, @cart_size else manifest_text.usual_cart_size)
  live problems: List<Problem> = if @reading is :faulty(found) { found } else { [] }
  live usable: Manifest? = match (@reading, @cart_size) {
    (:usable(manifest), some(_)) => manifest
    else => none
  }

  live correction = @usable.map(manifest => corrections.correct(desk.current, manifest))

  fn correct_move() {
    if not desk.correct(copy (@usable else return)) { return }
    @last_used.set(@text)
    on.close()
  }

  action start_move() {
    skip if running

    manifest = copy (@usable else return)
    if not await may_erase() { return }
    desk.start(manifest)
    @last_used.set(@text)
    await on.close()
  }

  <Dialog
    class="paper light"
    aria-label="Paste a manifest"
    on.close={on.close()}
    on.keydown={
      if shortcuts.keys_of(event) == "mod+enter" {
        event.prevent_default()
        start_move()
      }
    }
  >
    <form class="stack" on.submit={start_move()}>
      <h2>"Paste a manifest"</h2>
      <p>
        "Use CSV, or cells from a spreadsheet, with the headings "
        <b>"tag, name, rack, slot, needs"</b>
        " and, if you like, "
        <b>"services"</b>
        ". Needs are the names or tags of other machines, with a semicolon between them. "
        "If any one of several will do, list those choices with a bar, as in "
        <b class="example">"san; dns-1 | dns-2"</b>
        "."
      </p>
      // The text starts out selected, so that a paste replaces it. The field keeps Tab for itself,
      // so the first Escape leaves the field and not the dialog.
      <CodeField
        id="machines"
        aria-label="Machines"
        autofocus
        on.mount={
          await next_draw()
          element.select()
        }
        on.keydown.escape.prevent={Window.focus("cart-size")}
        on.keydown={if shortcuts.keys_of(event) is some("tab" | "shift+tab") { press_tab(event) }}
        value={edit @text}
        on.input={@draft.set(value)}
        marks={marks(@text, @problems)}
      />
      <small>
        "Tab starts a new cell. Escape leaves the text, and a second Escape closes this."
      </small>
      <div class="verdict" role="status">
        if @cart_size is none {
          <p class="problem">"A cart has to hold one machine or more."</p>
        }
        match @reading {
          :usable(manifest) => <p class="usable">{summary(manifest)}</p>
          :faulty(found) => <Problems problems={found}/>
        }
        if @correction is some(:conflict(name)) {
          <p>"It can only start a new move, since it doesn't agree with where {name} has gone."</p>
        }
      </div>
      <div class="row">
        <label class="cart-size">
          "Machines to a cart" <input id="cart-size" inputmode="numeric" value={edit @cart_size}/>
        </label>
        <button type="button" class="ghost" on.click={replace_text(manifest_text.sample_text)}>
          "Use the sample"
        </button>
        if @text != @last_used.value {
          <button type="button" class="ghost" on.click={replace_text(@last_used.value)}>
            "Revert"
          </button>
        }
        <button type="button" class="end" on.click={on.close()}>"Close"</button>
        if not desk.current.log.is_empty() {
          <button
            type="button"
            disabled={@correction is not some(:carried_over(_))}
            on.click={correct_move()}
          >
            "Correct this move"
          </button>
        }
        <button class="primary" aria-label="Start a new move" disabled={@usable is none}>
          "Start a new move"<KeyCaps keys="mod+enter"/>
        </button>
      </div>
    </form>
  </Dialog>
}

// This replaces the field's own Tab and Shift+Tab, whose indenting would move a row's cells.
fn press_tab(event: KeyEvent) {
  event.prevent_default()
  if not event.shift and event.selection is some((start, end)) and start == end {
    // The browser makes the edit, so that Ctrl+Z can take it back.
    _ = document.exec_command(:insert_text, "{Char(separator.to_type(@text))}")
  }
}

pub fn may_erase() -> Bool {
  claim if result {
    old desk.current.log.is_empty() or dialog.confirm returned true
  }

  if desk.current.log.is_empty() { return true }
  await dialog.confirm(
    "Erase the move that's under way?",
    detail: "Its check-ins and damage will be lost, and Undo won't bring them back.",
    accept: "Erase it",
    decline: "Keep it",
    is_destructive: true,
  )
}

view Problems(problems: [Problem]) {
  for at, problem in problems[..min(problems.size, most_problems_shown)] key at {
    <p class="problem"><b>"Line {problem.line}: "</b>{problem.message}</p>
  }
  if problems.size > most_problems_shown {
    <p>"And {problems.size - most_problems_shown} more."</p>
  }
}

fn marks(written: Str, problems: [Problem]) -> List<Mark> {
  lines = written.lines()
  problems.filter_map(it => lines.get(it.line - 1)
    .map(line => Mark { line: it.line, start: 0, end: line.size }))
}

fn summary(manifest: Manifest) -> Text {
  machines = manifest.machines.size.with_noun("machine", "machines")
  racks = floor.racks(manifest).size.with_noun("rack", "racks")
  free = manifest.machines.count(machine => machine.needs.is_empty())
  "{machines} for {racks}, of which {free} can go straight inside."
}
