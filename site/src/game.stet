// The lesson that's open, the signs that it's written with, and the moves that can be made in it.
import ./address
import ./saves
import ./shapes { Shape }
import ./signs { SignList }
import ./tablet { Tablet }
import ./undo_trails

pub live lesson = address.opened.lesson
pub live list = saves.signs_for(@lesson.id)
pub live tablet = Tablet(@lesson.words, @list.runs())
pub live space = @tablet.space()
pub live rating = @lesson.rating(@space)
pub live best = saves.best_of(@lesson)
pub live can_undo = undo_trails.can_undo(@lesson.id, @list)
pub live can_redo = undo_trails.can_redo(@lesson.id, @list)

pub fn invent(run: Str, drawing: Shape?) {
  undo_trails.change(@lesson.id, it => it.invent(run, drawing))
}

pub fn flatten(run: Str) { undo_trails.change(@lesson.id, it => it.flatten(run)) }

pub fn flatten_all() { undo_trails.change(@lesson.id, it => it = SignList()) }

pub fn reshape(run: Str, shape: Shape) {
  undo_trails.change(@lesson.id, it => it.reshape(run, shape))
  saves.remember_drawing(run, shape)
}

pub fn undo() { undo_trails.undo(@lesson.id) }

pub fn redo() { undo_trails.redo(@lesson.id) }

pub fn hand_in() { saves.hand_in(@lesson, @list) }
