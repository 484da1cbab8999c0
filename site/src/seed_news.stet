// Tells of each seed of the figure on the table that's been taken or moved.
import widgets/toasts
import ./experiment { Seed }
import ./news { News }
import ./scenes { Scene }
import ./session
import ./wall_drawing

// The seeds as the person last knew them.
var known: List<Seed> = Scene.toothpick.plan().seeds

// The seeds that are on the table now are no news.
pub fn take_as_known() { @known = session.world.experiment.plan.seeds }

// A wall's seeds are counted together, once it has ended.
task mention_changes {
  run while not wall_drawing.is_under_way and @known != session.world.experiment.plan.seeds

  changes = News.between(@known, session.world.experiment.plan.seeds)
  for sentence in changes.sentences() { toasts.show(sentence) }
  take_as_known()
}
