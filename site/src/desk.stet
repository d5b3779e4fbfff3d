// The page's state: the saved move, what's being typed and the latest answer. Nothing here waits,
// so each key is dealt with in full before the next one.
import storage
import ./manifest_text
import ./move { Answer, Move }
import ./tags

// A laptop may die in a loading bay, and this area outlasts a crash. The answer is dropped when
// another tab changes the move, since it may no longer be true.
live saved = storage.slot(
  "move",
  Move(manifest_text.sample()),
  area: :unsent,
  on.outside_change: @answer = :idle,
)

pub var typed = ""
pub var answer = Answer.idle

pub live current = @saved.value
pub live dock = @current.dock()
pub live machines = @current.manifest.machines

// The machines whose tags end with what has been typed so far.
pub live matches = tags.ending_of(@typed).map(ending => @current.manifest.ending_with(ending))

pub fn set_typed(text: Str) { @typed = text }

// The field is emptied even if the tag is refused, so that the next tag isn't joined on to it.
pub fn check_in() {
  ending = tags.ending_of(replace(edit @typed, "")) else return
  now = Clock.now()
  @answer = @saved.change(it => it.act_on_tag(:check_in, ending, now))
}
