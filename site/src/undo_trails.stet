// What can be undone and redone in this tab. Each lesson has a trail of its own, under its id.
import extra/undo { History }
import ./saves
import ./signs { SignList }

type Steps = History<SignList>

// The steps that were taken in this tab, and the signs that they led to.
data Trail { steps: Steps, latest: SignList }

var trails = Map<Text, Trail>()

pub fn can_undo(id: Text, list: SignList) -> Bool { steps_along(@trails.get(id), list).can_undo() }

pub fn can_redo(id: Text, list: SignList) -> Bool { steps_along(@trails.get(id), list).can_redo() }

pub fn change<E>(id: Text, make_change: pure fn(edit SignList) fails E) fails E {
  revise(id, (edit steps, edit list) => steps.change(edit list, make_change))
}

pub fn undo(id: Text) { revise(id, (edit steps, edit list) => steps.undo(edit list)) }

pub fn redo(id: Text) { revise(id, (edit steps, edit list) => steps.redo(edit list)) }

// Lets `revision` change a lesson's steps together with its saved signs.
fn revise<E>(id: Text, revision: pure fn(edit Steps, edit SignList) fails E) fails E {
  trail = copy @trails.get(id)
  @trails[id] = saves.change_signs(id, (edit list) => {
    var steps = steps_along(trail, list)
    revision(edit steps, edit list)
    Trail { steps, latest: list }
  })
}

// There's nothing to undo once another tab has changed the signs, since that would erase its work.
fn steps_along(trail: Trail?, list: SignList) -> Steps {
  if trail is some(own) and own.latest == list { own.steps } else { History<SignList>.new() }
}
