// A row of little tablets, one for each lesson.
import ./game
import ./lessons { Lesson, lessons }
import ./seal { Seal }

pub view Shelf() {
  <nav class="shelf" aria-label="Lessons">
    for lesson in lessons { <ShelvedLesson lesson={lesson}/> }
  </nav>
}

view ShelvedLesson(lesson: Lesson) {
  live best = game.best_of(lesson)
  live label =
    "Lesson {lesson.id}: {lesson.title}" + (@best.map(marks => ", done in {marks} marks") else "")

  <a
    href="?lesson={lesson.id}"
    class.fired={@best is not none}
    aria-label={@label}
    data-tip={@label}
    aria-current={if lesson.id == game.lesson.id { "page" } else { none }}
  >
    {lesson.id}
    if @best is some(best) { <Seal grade={lesson.grade(best)}/> }
  </a>
}
