// The lesson that's open, and the signs that it's written with.
import extra/undo { History }
import ./lessons { lessons }
import ./marks { Mark }
import ./signs { Sign, SignList }
import ./tablet { Tablet }

var history = History<SignList>.new()

pub live lesson = lessons[0]
pub var list = SignList()
pub live tablet = Tablet(@lesson.words, @list.runs())
pub live space = @tablet.space()
pub live can_undo = @history.can_undo()
pub live can_redo = @history.can_redo()

pub fn sign_of(mark: Mark) -> Sign? {
  if mark is :sign(place) { @list.signs.get(place) } else { none }
}

pub fn invent(run: Str) { change(it => it.invent(run)) }

pub fn flatten(run: Str) { change(it => it.flatten(run)) }

pub fn flatten_all() { change(it => it = SignList()) }

pub fn step_back() { @history.undo(edit @list) }

pub fn step_forward() { @history.redo(edit @list) }

fn change<E>(make_change: fn(edit SignList) fails E) fails E {
  var changed = @list
  make_change(edit changed)
  if changed == @list { return }
  @history.record(@list)
  @list = changed
}
