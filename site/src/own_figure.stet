// Looks after the figures of one's own, which Snapshot.is_own tells from the gallery's. This file
// has what's stored for a reload, what's at risk of being lost, and when leaving asks.
import router
import storage
import widgets/toasts
import ./experiment { Experiment }
import ./history
import ./notebook
import ./recipe { Recipe }
import ./session
import ./snapshot { Snapshot }
import ./wall_drawing

live on_table: Snapshot? = if session.snapshot.is_own() { session.snapshot } else { none }

// ## What's stored

// All the tabs share this one key, so the later change wins.
const key = "table"

// What's under the key now, whichever tab put it there.
var text_in_storage: Text? = none
live other_tabs = storage.watch(key, on.outside_change: @text_in_storage = Storage.get(:local, key))

// What this tab stored or brought back, until a gallery figure replaces it. The tab removes nothing
// else.
var text_of_this_tab: Text? = none

// The table and its edition when this tab last acted on them, so that each change is stored once.
// Opening the page is no change, so it mustn't write over another tab's figure.
var handled: (Snapshot?, Int)? = none

pub live has_started = @handled is not none
pub var has_failed_to_store = false

task bring_back {
  @text_in_storage = Storage.get(:local, key)
  if @text_in_storage is some(text) {
    if snapshot.read(text) is some(left) and left.recipe.grow() is some(experiment) {
      session.show_paused(experiment, left.scene)
      (@last_shown, @text_of_this_tab) = ((left.recipe, text), text)
    } else {
      toasts.show("The figure that you left couldn't be read.", kind: :error, duration: 15s)
    }
  }

  @handled = (@on_table, session.world.edition)
}

// A wall may yet take the figure back, so nothing is stored until it's finished.
task store {
  run while @has_started
    and not wall_drawing.is_under_way
    and @handled != (@on_table, session.world.edition)

  if @on_table is some(own) {
    text = own.text()
    @last_shown = (own.recipe, text)
    @has_failed_to_store = not write(text)
    if not @has_failed_to_store { @text_of_this_tab = text }
  } else {
    // A tab that was asleep may not have heard of another's figure, so the key is read again.
    if @text_of_this_tab.take() is some(text) and Storage.get(:local, key) == text {
      _ = write(none)
    }

    @has_failed_to_store = false
  }

  @handled = (@on_table, session.world.edition)
}

fn write(text: Str?) -> Bool {
  claim before Storage.set(_, written, _) { written == "table" }

  is_written = Storage.set(:local, key, text)
  @text_in_storage = Storage.get(:local, key)
  is_written
}

fn stored_by_other_tab() -> Snapshot? {
  text = try Storage.get(:local, key)
  if text == @text_of_this_tab { none } else { snapshot.read(text) }
}

// ## What's at risk
// A figure that's in the notebook is always safe. Of the others, two kinds are watched.

// The last one that this tab had on the table, even if it's been undone, and the text that it's
// stored as. It's safe for as long as a reload would bring it back.
var last_shown: (Recipe, Text)? = none

live is_last_at_risk =
  @last_shown is some((recipe, text)) and @text_in_storage != text and not notebook.has(recipe)

// The earlier ones whose place a link or an entry took, until they're back on the table. Undo has
// each of them.
var displaced: List<Recipe> = []

pub live is_earlier_at_risk = @displaced.any(recipe => not notebook.has(recipe))

// Opens a link's or an entry's experiment. It takes the place of this tab's figure, and of what
// another tab stored, since that's about to be written over and the tab may have been closed.
pub fn open(take experiment: Experiment) {
  session.finish_wall()
  (shown, opened) = (session.snapshot, Recipe.of(experiment))
  if history.nearest_own(shown) is some(own) and is_newly_displaced(own.recipe, opened) {
    @displaced.push(own.recipe)
  }

  var steps: List<Snapshot> = [shown]
  if stored_by_other_tab() is some(other)
      and is_newly_displaced(other.recipe, opened)
      and other.recipe.grow() is not none {
    @displaced.push(other.recipe)

    // Undo brings it back after this tab's own figure, but before a gallery figure.
    if shown.is_own() { steps.insert(0, other) } else { steps.push(other) }
  }

  for step in steps { history.record(step) }
  session.show_paused(experiment, none)
  Window.scroll_into_view("stage")
}

fn is_newly_displaced(recipe: Recipe, opened: Recipe) -> Bool {
  recipe != opened and not notebook.has(recipe) and not @displaced.has(recipe)
}

task notice_return {
  run while @on_table is some(own) and @displaced.has(own.recipe)

  @displaced.retain(recipe => recipe != own.recipe)
}

// ## When leaving asks

live question: Text? = if @is_last_at_risk or wall_drawing.is_under_way {
  "Leave, and lose the figures that you've made?"
} else if @is_earlier_at_risk {
  "Leave, and lose your earlier figure?"
} else {
  none
}

task guard_leaving {
  run while @question is some(words)

  await router.ask_before_leaving(words)
}
