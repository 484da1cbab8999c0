// Stores a figure of one's own as it changes, and brings it back when the page opens.
import router
import storage
import widgets/toasts
import ./notebook
import ./recipe { Recipe }
import ./session
import ./snapshot { Snapshot }

// All the tabs share this one key, so the later change wins.
const key = "table"

pub live own: Snapshot? = if session.snapshot.is_own() { session.snapshot } else { none }

// The table and its edition when they were last stored or brought back. Opening the page is no
// change, so it mustn't write over another tab's.
var noted: (Snapshot?, Int)? = none

// This tab's latest figure of its own, which only Undo may have now, and its text.
var latest: (Recipe, Text)? = none

// What this tab last stored or brought back, until it's put away. It may remove nothing else.
var removable: Text? = none

var stored: Text? = none
live other_tabs = storage.watch(key, on.outside_change: @stored = Storage.get(:local, key))

pub var has_failed = false
pub live has_started = @noted is not none

task bring_back {
  @stored = Storage.get(:local, key)
  if @stored is some(text) {
    if snapshot.read(text) is some(table) and table.recipe.grow() is some(experiment) {
      session.show_paused(experiment, table.scene)
      (@latest, @removable) = ((table.recipe, text), text)
    } else {
      toasts.show("The figure that you left couldn't be read.", kind: :error, duration: 15s)
    }
  }

  @noted = (@own, session.world.edition)
}

// The stored table, unless this tab stored it or brought it back.
pub fn other_tabs_table() -> Snapshot? {
  text = try Storage.get(:local, key)
  if text == @removable { none } else { snapshot.read(text) }
}

// A wall may yet take the figure back, so nothing is stored until it's finished.
task store {
  run while @has_started
    and not session.is_building_wall
    and @noted != (@own, session.world.edition)

  if @own is some(table) {
    text = table.text()
    @latest = (table.recipe, text)
    @has_failed = not write(text)
    if not @has_failed { @removable = text }
  } else {
    // A tab that was asleep may not have heard of another's figure, so the key is read again.
    if @removable.take() is some(text) and Storage.get(:local, key) == text { _ = write(none) }
    @has_failed = false
  }

  @noted = (@own, session.world.edition)
}

fn write(text: Str?) -> Bool {
  claim before Storage.set(_, written, _) { written == "table" }

  is_written = Storage.set(:local, key, text)
  @stored = Storage.get(:local, key)
  is_written
}

// ## Leaving

live will_come_back = @latest is some((_, text)) and @stored == text

live is_at_risk = @latest is some((recipe, _)) and not @will_come_back and not notebook.has(recipe)

task guard_work {
  run while @is_at_risk or session.is_building_wall

  await router.ask_before_leaving("Leave, and lose the figures that you've made?")
}
