// How far a pupil has come, and what there is to do next.
import ./exercises { Exercise, exercises_a_grade }
import ./lessons { Lesson }
import ./satchel { Satchel }

pub type Standing = untouched | begun | sealed | gold

pub fn standing(work: Satchel, lesson: Lesson) -> Standing {
  spec has_signs = work.signs_for(lesson.id).signs.size > 0
  claim (result == :untouched) == (work.best(lesson) is none and not has_signs)
  claim (result == :begun) == (work.best(lesson) is none and has_signs)
  claim (result == :gold) == (work.best(lesson) is some(marks) and marks <= lesson.teachers_space())

  match work.best(lesson) {
    some(marks) => if lesson.rating(marks) == :gold { :gold } else { :sealed }
    none => if work.signs_for(lesson.id).signs.is_empty() { :untouched } else { :begun }
  }
}

pub fn tally(standings: [Standing]) -> Text {
  sealed = standings.count(one => one is :sealed | :gold)
  "{sealed} of {standings.size} sealed, {standings.count(one => one == :gold)} gold"
}

// Merely opening a friend's link doesn't put it in the tablet house.
pub fn is_listed(work: Satchel, homework: Lesson) -> Bool {
  claim result
    == (work.was_set(homework.id)
      or work.signs_for(homework.id).signs.size > 0
      or work.best(homework) is not none)

  // The house looks only among these ids, so it misses nothing.
  claim if result { work.ids().has(homework.id) }

  work.was_set(homework.id) or standing(work, homework) != :untouched
}

// The next exercise of the same grade that has no seal, going round from the last to the first.
pub fn next_exercise(work: Satchel, current: Exercise, all: [Exercise]) -> Exercise? {
  claim (result is none) == not any other in all { is_left(work, current, other) }
  claim if result is some(next) {
    all.has(next) and is_left(work, current, next) and every other in all {
      if is_left(work, current, other) {
        not comes_sooner(other.number, next.number, current.number)
      }
    }
  }

  all
    .filter(
      other => other.grade == current.grade
        and other.number != current.number
        and work.best(other.lesson) is none
    )
    .min_by(other => (other.number - current.number).floor_mod(exercises_a_grade))
}

spec fn is_left(work: Satchel, current: Exercise, other: Exercise) -> Bool {
  other.grade == current.grade
    and other.number != current.number
    and work.best(other.lesson) is none
}

// The numbers above `start` come first, in order, and then those below it.
spec fn comes_sooner(a: Int, b: Int, start: Int) -> Bool {
  if (a > start) == (b > start) { a < b } else { a > start }
}
