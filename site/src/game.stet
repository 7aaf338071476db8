// The lesson that's open, and the signs that it's written with.
import router
import storage
import extra/undo { History }
import ./homework { Problem }
import ./lessons { Lesson, curriculum }
import ./marks { Mark }
import ./satchel { Satchel }
import ./shapes { Shape }
import ./signs { Sign, SignList }
import ./tablet { Tablet }

data Opened { lesson: Lesson, problem: Problem? = none }

// Each lesson has its own history. It's forgotten when another tab saves, so that Undo can't erase
// what was done there.
var histories = Map<Text, History<SignList>>()
live saved = storage.slot("satchel", Satchel(), on.outside_change: @histories.clear())

// The address says which lesson is open, so that Back works and homework can be sent as a link.
live opened = open(router.query("lesson"), router.query("words"))

pub live lesson = @opened.lesson
pub live broken_link = @opened.problem
pub live latest_homework = @saved.value.latest_homework
pub live list = @saved.value.signs_for(@lesson.id)
pub live tablet = Tablet(@lesson.words, @list.runs())
pub live space = @tablet.space()
pub live grade = @lesson.grade(@space)
pub live best = best_of(@lesson)
pub live can_undo = @histories.get(@lesson.id)?.can_undo() else false
pub live can_redo = @histories.get(@lesson.id)?.can_redo() else false

fn open(id: Text?, words: Text?) -> Opened {
  numbered = curriculum.first_where(known => known.id == id) else curriculum[0]
  text = words else return Opened { lesson: numbered }
  own = homework.set_lesson(text) catch problem { return Opened { lesson: numbered, problem } }
  Opened { lesson: own }
}

pub fn remember_homework(id: Text) { @saved.change(it => it.remember_homework(id)) }

pub fn best_of(shelved: Lesson) -> Int? { @saved.value.best(shelved) }

pub fn sign_of(mark: Mark) -> Sign? {
  if mark is :sign(place) { @list.signs.get(place) } else { none }
}

pub fn invent(run: Str) { change(it => it.invent(run)) }

pub fn flatten(run: Str) { change(it => it.flatten(run)) }

pub fn recut(run: Str, shape: Shape) { change(it => it.recut(run, shape)) }

pub fn flatten_all() { change(it => it = SignList()) }

pub fn step_back() {
  revise((edit history, edit changed) => history.undo(edit changed))
}

pub fn step_forward() {
  revise((edit history, edit changed) => history.redo(edit changed))
}

pub fn hand_in() {
  (handed_in, signs) = (@lesson, @list)
  @saved.change(it => it.hand_in(handed_in, signs))
}

fn change<E>(make_change: fn(edit SignList) fails E) fails E {
  revise((edit history, edit changed) => history.change(edit changed, make_change))
}

// Lets `revision` change the open lesson's history and its signs, and saves the signs.
fn revise<E>(revision: fn(edit History<SignList>, edit SignList) fails E) fails E {
  id = @lesson.id
  var changed = copy @list
  revision(edit @histories.get_or_insert(id, History<SignList>.new()), edit changed)
  @saved.change(it => it.keep_signs(id, changed))
}
