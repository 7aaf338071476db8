// The two stores in the browser, which every tab shares. A change is made to the latest that was
// saved, which may be newer than what's on the screen if this tab has been asleep.
import storage
import ./drawings { Drawings }
import ./exercises { Exercise }
import ./lessons { Lesson }
import ./progress { Standing }
import ./satchel { Satchel }
import ./shapes { Shape }
import ./signs { SignList }

live satchel_slot = storage.slot("satchel", Satchel(), from_text: satchel.from_text)
live drawings_slot = storage.slot("drawings", Drawings(), from_text: drawings.from_text)

pub live latest_homework = @satchel_slot.value.latest_homework
pub live ids = @satchel_slot.value.ids()

pub fn signs_for(id: Str) -> SignList { @satchel_slot.value.signs_for(id) }

pub fn best_of(lesson: Lesson) -> Int? { @satchel_slot.value.best(lesson) }

pub fn standing_of(lesson: Lesson) -> Standing { progress.standing(@satchel_slot.value, lesson) }

pub fn is_listed(homework: Lesson) -> Bool { progress.is_listed(@satchel_slot.value, homework) }

pub fn next_exercise(current: Exercise) -> Exercise? {
  progress.next_exercise(@satchel_slot.value, current, exercises.catalog)
}

// Signs are changed by way of undo_trails.stet, so that the change can be undone.
pub fn change_signs<R: Owned, E>(id: Text, change: pure fn(edit SignList) -> R fails E) -> R
    fails E {
  @satchel_slot.change(it => {
    var list = it.signs_for(id)
    answer = change(edit list)
    it.keep_signs(id, list)
    answer
  })
}

pub fn hand_in(lesson: Lesson, list: SignList) {
  @satchel_slot.change(it => it.hand_in(lesson, list))
}

pub fn remember_homework(id: Text) { @satchel_slot.change(it => it.remember_homework(id)) }

pub fn drawing_for(run: Str) -> Shape? { @drawings_slot.value.get(run) }

pub fn remember_drawing(run: Str, shape: Shape) {
  @drawings_slot.change(it => it.remember(run, shape))
}

pub fn forget_drawing(run: Str) { @drawings_slot.change(it => it.forget(run)) }
