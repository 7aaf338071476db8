// The lesson that's open, and the signs that it's written with.
import storage
import extra/undo { History }
import ./address
import ./drawings { Drawings }
import ./exercises { Exercise }
import ./lessons { Lesson }
import ./progress { Standing }
import ./satchel { Satchel }
import ./shapes { Shape }
import ./signs { SignList }
import ./tablet { Tablet }

// The steps that were taken in this tab, and the signs that they led to.
data Trail { history: History<SignList>, latest: SignList }

// Each lesson has its own.
var trails = Map<Text, Trail>()
live saved = storage.slot("satchel", Satchel(), from_text: satchel.from_text)
live kept_drawings = storage.slot("drawings", Drawings(), from_text: drawings.from_text)

pub live lesson = address.opened.lesson
pub live latest_homework = @saved.value.latest_homework
pub live saved_ids = @saved.value.ids()
pub live list = @saved.value.signs_for(@lesson.id)
pub live tablet = Tablet(@lesson.words, @list.runs())
pub live space = @tablet.space()
pub live rating = @lesson.rating(@space)
pub live best = best_of(@lesson)
pub live can_undo = history_of(@trails.get(@lesson.id), @list).can_undo()
pub live can_redo = history_of(@trails.get(@lesson.id), @list).can_redo()

pub fn remember_homework(id: Text) { @saved.change(it => it.remember_homework(id)) }

pub fn best_of(shelved: Lesson) -> Int? { @saved.value.best(shelved) }

pub fn standing_of(shelved: Lesson) -> Standing { progress.standing(@saved.value, shelved) }

pub fn is_listed(own: Lesson) -> Bool { progress.is_listed(@saved.value, own) }

pub fn next_exercise(current: Exercise) -> Exercise? {
  progress.next_exercise(@saved.value, current, exercises.catalog)
}

pub fn drawing_for(run: Str) -> Shape? { @kept_drawings.value.get(run) }

pub fn invent(run: Str, drawing: Shape?) { change(it => it.invent(run, drawing)) }

pub fn flatten(run: Str) { change(it => it.flatten(run)) }

pub fn reshape(run: Str, shape: Shape) {
  change(it => it.reshape(run, shape))
  @kept_drawings.change(it => it.remember(run, shape))
}

pub fn forget_drawing(run: Str) { @kept_drawings.change(it => it.forget(run)) }

pub fn flatten_all() { change(it => it = SignList()) }

pub fn step_back() {
  revise((edit history, edit changed) => history.undo(edit changed))
}

pub fn step_forward() {
  revise((edit history, edit changed) => history.redo(edit changed))
}

pub fn hand_in() {
  (handed_in, signs) = (@lesson, @list)
  @saved.change(it => it.hand_in(handed_in, signs))
}

fn change<E>(make_change: pure fn(edit SignList) fails E) fails E {
  revise((edit history, edit changed) => history.change(edit changed, make_change))
}

// Lets `revision` change the open lesson's history and its signs. It's given the signs that are
// saved, which may be newer than those on the screen if this tab has been asleep.
fn revise<E>(revision: pure fn(edit History<SignList>, edit SignList) fails E) fails E {
  id = @lesson.id
  trail = copy @trails.get(id)
  @trails[id] = @saved.change(it => {
    var signs = it.signs_for(id)
    var history = history_of(trail, signs)
    revision(edit history, edit signs)
    it.keep_signs(id, signs)
    Trail { history, latest: signs }
  })
}

// There's nothing to undo once another tab has changed the signs, since that would erase its work.
fn history_of(trail: Trail?, signs: SignList) -> History<SignList> {
  if trail is some(own) and own.latest == signs { own.history } else { History<SignList>.new() }
}
