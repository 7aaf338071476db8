import ./exercises { catalog }
import ./lessons { Lesson }
import ./signs { SignList }

pub fn earn_gold(edit work: Satchel, lesson: Lesson) {
  var list = SignList()
  for run in lesson.answer { list.invent(run) }
  work.hand_in(lesson, list)
}

// Every Middling exercise has a seal but these.
pub fn middling_but(left: [Int]) -> Satchel {
  var work = Satchel()
  for exercise in catalog[100..200] {
    if not left.has(exercise.number) { earn_gold(edit work, exercise.lesson) }
  }

  work
}

fn after_middling(number: Int, left: [Int]) -> Text {
  next_exercise(middling_but(left), catalog[99 + number], catalog)?.lesson.id else "nothing"
}

test after_middling {
  50, [49, 53, 54] => "middling-53"
  50, [3, 49]      => "middling-3"
  99, [1, 100]     => "middling-100"
  100, [1, 99]     => "middling-1"
  50, [50]         => "nothing"
  100, []          => "nothing"
}
