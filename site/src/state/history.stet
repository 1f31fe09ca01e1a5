// The changes to the season that can be undone or redone.
import extra/undo
import ../rules/season { Season }
import ./deeds { Deed }

// One change. `other_side` is the season from before it, or from after it while it's undone.
data Step { deed: Deed, other_side: Season }

// `latest` is the step that Undo would take back, and `others` has those before and after it.
pub type History { latest: Step?, others: undo.History<Step?> }

pub fn History.new() -> History {
  History { latest: none, others: undo.History<Step?>.new(max_steps: 100) }
}

pub fn History.can_undo(self) -> Bool { @others.can_undo() }
pub fn History.can_redo(self) -> Bool { @others.can_redo() }

pub fn History.record(edit self, deed: Deed, take before: Season) {
  @others.record(replace(edit @latest, Step { deed, other_side: before }))
}

// This and `redo` change the season, and return the deed, unless there's no step to take.
pub fn History.undo(edit self, edit season: Season) -> Deed? {
  if not @can_undo() { return none }
  deed = @cross_latest(edit season)
  @others.undo(edit @latest)
  deed
}

pub fn History.redo(edit self, edit season: Season) -> Deed? {
  if not @others.redo(edit @latest) { return none }
  @cross_latest(edit season)
}

fn History.cross_latest(edit self, edit season: Season) -> Deed {
  Step { deed, other_side } = @latest.take() else panic("only an empty history has no step")
  @latest = Step { deed, other_side: replace(edit season, other_side) }
  deed
}
