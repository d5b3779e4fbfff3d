// The page's state: the saved move, what's being typed and the latest answer. Nothing here waits,
// so each key is dealt with in full before the next one.
import storage
import ./corrections
import ./dock { Action }
import ./losses
import ./manifest { MachineId, Manifest }
import ./manifest_text
import ./move { Answer, Move }
import ./signs
import ./sound

// The dialogs that can cover the dock.
pub type Sheet = manifest | report

// A laptop may die in a loading bay, and this area outlasts a crash. The answer is dropped when
// another tab changes the move, since it may no longer be true.
live saved = storage.slot(
  "move",
  Move(manifest_text.sample()),
  area: :unsent,
  on.outside_change: @answer = :idle,
)

pub var sheet: Sheet? = none
pub var typed = ""
pub var answer = Answer.idle
pub var answer_count = 0

pub live current = @saved.value
pub live is_unreadable = @saved.is_unreadable
pub live dock = @current.dock()
pub live called = @dock.called()
pub live is_stuck = losses.stuck(@dock)
pub live sign = signs.sign_for(@answer, @current, @dock)
pub live machines = @current.manifest.machines

// The machines that match what has been typed so far, or none if that's nothing but spaces.
pub live matches: List<MachineId>? = if @typed.is_blank() {
  none
} else {
  @current.manifest.search(@typed).matches
}

// The machines to pick out on the map.
pub live highlighted: List<MachineId> = match (@matches, @answer) {
  (some(ids), _) | (none, :ambiguous(_, ids)) => ids
  else => if @answer.machine() is some(id) { [id] } else { [] }
}

// The machine that goes inside next is the one on the sign if that's called, or the first in line.
pub live next_called = match @answer.machine() {
  some(id) if @called.has(id) => some(id)
  else => @called.first()
}

pub fn show_sheet(shown: Sheet?) { @sheet = shown }

pub fn start(manifest: Manifest) {
  @answer = :idle
  @typed = ""
  @saved.set(Move(manifest))
}

// Returns false, and changes nothing, if the manifest conflicts with what has been done.
pub fn correct(manifest: Manifest) -> Bool {
  @answer = :idle
  @saved.change(it => {
    :carried_over(corrected) = corrections.correct(it, manifest) else return false
    it = corrected
    true
  })
}

pub fn set_typed(text: Str) { @typed = text }

// The machine that a key would act on. After a tag that matched none or several, there's none on
// the sign, so damage that was meant for it can't land on the machine before.
pub fn target_of(action: Action) -> MachineId? {
  match @matches {
    some([id]) => id
    some(_) => none
    none => if action == :send_in { @next_called } else { @answer.machine() }
  }
}

pub fn act(action: Action) {
  // Whatever is typed gets a new answer, so the last box's is never left up in its place.
  claim if not old @typed.is_blank() { announce called }

  now = Clock.now()
  if not @typed.is_blank() {
    tag = @typed
    try_step(it => it.act_on_tag(action, tag, now))
  } else if action != :check_in {
    match target_of(action) {
      some(id) => try_step(it => it.act(action, id, now))
      none => announce(:no_machine(action))
    }
  }

  // The field is emptied even if the tag was refused, so that the next tag isn't joined on to it.
  @typed = ""
}

// A half-typed tag is the last thing that was done, so it goes first.
pub fn undo() {
  if @typed.is_blank() { try_step(it => it.undo()) }
  @typed = ""
}

data Unchanged { answer: Answer }

// Failing keeps a refused key from saving. It would otherwise put the sample in place of a move
// that can't be read, or that hasn't yet come back after a crash.
fn try_step(step: pure fn(edit Move) -> Answer) {
  latest = @saved.change(it => {
    outcome = step(edit it)
    if outcome is not :done(_, _) | :undone(_, _) { fail Unchanged { answer: outcome } }
    outcome
  }) catch unchanged {
    unchanged.answer
  }

  announce(latest)
}

fn announce(latest: Answer) {
  @answer = latest
  @answer_count += 1
  sound.play(@sign.tone)
}
