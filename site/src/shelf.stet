// A row of little tablets, one for each lesson.
import icons { Icon }
import ./address
import ./game
import ./homework_form { HomeworkForm }
import ./lessons { Lesson, curriculum }
import ./saves
import ./seal { Seal }

pub view Shelf(on.open_house) {
  var is_setting = address.source is :broken_homework(_)

  <nav class="shelf" aria-label="Lessons">
    for lesson in curriculum { <ShelvedLesson lesson={lesson}/> }
    <button
      class="plain shelved"
      aria-label="Set your own homework"
      data-tip="Set your own homework"
      aria-current={if address.source is :homework { "page" } else { none }}
      on.click={@is_setting = true}
    >
      <Icon name={icons.plus}/>
    </button>
    <button
      class="plain shelved"
      aria-label="The tablet house"
      data-tip="The tablet house: exercises and homework"
      aria-current={if address.source is :exercise(_) { "page" } else { none }}
      on.click={on.open_house()}
    >
      <Icon name={icons.landmark}/>
    </button>
  </nav>
  if @is_setting { <HomeworkForm on.close={@is_setting = false}/> }
}

view ShelvedLesson(lesson: Lesson) {
  live best = saves.best_of(lesson)
  live label =
    "Lesson {lesson.id}: {lesson.title}" + (@best.map(marks => ", done in {marks} marks") else "")

  <a
    href={address.of_lesson(lesson)}
    class="shelved"
    class.fired={@best is not none}
    aria-label={@label}
    data-tip={@label}
    aria-current={if lesson.id == game.lesson.id { "page" } else { none }}
  >
    {lesson.id}
    if @best is some(best) { <Seal rating={lesson.rating(best)}/> }
  </a>
}
