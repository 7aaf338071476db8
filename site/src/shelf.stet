// A row of little tablets, one for each lesson.
import ./game
import ./lessons { Lesson, lessons }

pub view Shelf() {
  <nav class="shelf" aria-label="Lessons">
    for lesson in lessons { <ShelvedLesson lesson={lesson}/> }
  </nav>
}

view ShelvedLesson(lesson: Lesson) {
  live label = "Lesson {lesson.id}: {lesson.title}"

  <a
    href="?lesson={lesson.id}"
    aria-label={@label}
    data-tip={@label}
    aria-current={if lesson.id == game.lesson.id { "page" } else { none }}
  >
    {lesson.id}
  </a>
}
