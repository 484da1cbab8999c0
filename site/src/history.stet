// The steps of Undo. A figure is grown again from its snapshot, so a step takes little room.
import extra/undo { History }
import ./snapshot { Snapshot }

// A held key and the tour both pile up steps, which mustn't crowd out someone's work.
var steps = History<Snapshot>.new(max_steps: 10_000)

pub live can_undo = @steps.can_undo()

pub fn record(before: Snapshot) { @steps.record(before) }

// Takes off the last step, and returns the figure to go back to.
pub fn step_back(take shown: Snapshot) -> Snapshot? {
  if @steps.undo(edit shown) { shown } else { none }
}

// The figure that's shown if that's one's own, or else the first such that Undo would bring back.
pub fn nearest_own(take shown: Snapshot) -> Snapshot? {
  if shown.is_own() { return shown }
  var left = copy @steps
  while left.undo(edit shown) {
    if shown.is_own() { return shown }
  }

  none
}
