// Opens an entry or a link, and watches over the figures of one's own that it takes the place of.
import router
import widgets/toasts
import ./comeback
import ./entry { Entry }
import ./experiment { Experiment }
import ./notebook
import ./recipe { Recipe }
import ./session
import ./snapshot { Snapshot }

// Those that weren't in the notebook, and haven't been back on the table. Undo has each of them.
var displaced: List<Recipe> = []

pub live has_unkept_figure = @displaced.any(recipe => not notebook.has(recipe))

pub fn open(take experiment: Experiment) {
  opened = Recipe.of(experiment)
  if session.latest_own() is some(own) and is_newly_at_risk(own, opened) { @displaced.push(own) }

  // What another tab stored is about to be written over, and that tab may have been closed.
  var others: Snapshot? = none
  if comeback.other_tabs_table() is some(table)
      and is_newly_at_risk(table.recipe, opened)
      and table.recipe.grow() is not none {
    @displaced.push(table.recipe)
    others = table
  }

  session.open(experiment, others)
}

fn is_newly_at_risk(recipe: Recipe, opened: Recipe) -> Bool {
  recipe != opened and not notebook.has(recipe) and not @displaced.has(recipe)
}

pub fn open_kept(kept: Entry) -> Bool {
  if kept.specimen.recipe.grow() is some(experiment) {
    open(experiment)
    return true
  }

  toasts.show("“{kept.name}” couldn't be read.", kind: :error)
  false
}

task notice_return {
  run while comeback.own is some(table) and @displaced.has(table.recipe)

  @displaced.retain(recipe => recipe != table.recipe)
}

task guard_displaced {
  run while @has_unkept_figure

  await router.ask_before_leaving("Leave, and lose your earlier figure?")
}
