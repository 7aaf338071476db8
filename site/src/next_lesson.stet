// Where "Next lesson" leads, once a tablet has been handed in.
import ./address
import ./game
import ./lessons { Lesson, curriculum }
import ./saves

type Destination = page(Href) | house | nowhere

live destination: Destination = match address.source {
  :school | :broken_homework(_) | :no_such_exercise => after_school_lesson(game.lesson)
  :exercise(current) => match saves.next_exercise(current) {
    some(next) => :page(address.of_exercise(next))
    none => :nowhere
  }
  :homework => :nowhere
}

fn after_school_lesson(lesson: Lesson) -> Destination {
  place = curriculum.find(lesson) else panic("a school lesson is in the curriculum")
  is_last = place == curriculum.size - 1
  if is_last { :house } else { :page(address.of_lesson(curriculum[place + 1])) }
}

pub view NextLesson(on.open_house) {
  match @destination {
    :page(next) => <a class="button primary" href={next}>"Next lesson"</a>
    :house => <button class="primary" on.click={on.open_house()}>"Next lesson"</button>
    :nowhere => {}
  }
}
