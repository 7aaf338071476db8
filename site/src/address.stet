// The address says which lesson is open, so that Back works and homework can be sent as a link.
// Every address is spelled and read here.
import router
import ./exercises { Exercise }
import ./homework { Problem }
import ./lessons { Lesson, curriculum }

// What the address named. The last two are mistakes, for which a school lesson is opened instead.
pub type Source =
  | school
  | exercise(Exercise)
  | homework
  | broken_homework(Problem)
  | no_such_exercise

pub data Opened { lesson: Lesson, source: Source }

pub fn of_lesson(lesson: Lesson) -> Href { "?lesson={lesson.id}" }

pub fn of_exercise(exercise: Exercise) -> Href { "?exercise={exercise.lesson.id}" }

pub fn of_homework(lesson: Lesson) -> Href { "?words={lesson.id}" }

// It's as it was written, whether or not it makes a lesson.
pub live homework_text = router.query("words")

// An exercise comes before homework, and homework before a school lesson.
pub live opened = match router.query("exercise") {
  some(id) => open_exercise(id)
  none => open_lesson(router.query("lesson"), @homework_text)
}

pub live source = @opened.source

fn open_exercise(id: Str) -> Opened {
  found = exercises.find(id) else return Opened { lesson: curriculum[0], source: :no_such_exercise }
  Opened { lesson: found.lesson, source: :exercise(found) }
}

fn open_lesson(id: Text?, given: Text?) -> Opened {
  numbered = curriculum.first_where(known => known.id == id) else curriculum[0]
  text = given else return Opened { lesson: numbered, source: :school }
  own = homework.set_lesson(text) catch problem {
    return Opened { lesson: numbered, source: :broken_homework(problem) }
  }

  Opened { lesson: own, source: :homework }
}
