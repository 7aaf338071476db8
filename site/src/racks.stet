// The little tablets in the tablet house, each marked with how far it has come.
import browser
import icons { Icon }
import ./address
import ./exercises { Exercise, Grade, exercises_a_grade }
import ./game
import ./homework
import ./lessons { Lesson }
import ./progress { Standing }
import ./saves
import ./seal { Seal }

pub view ExerciseRack(grade: Grade, on.choose) {
  <ul class="standings" aria-hidden="true">
    for standing in Standing.all {
      <li><Tile standing={standing}/>{standing.name}</li>
    }
    <li><Tile standing={:untouched} is_open={true}/>"open now"</li>
  </ul>
  <div class="rack">
    for exercise in grade.exercises() key exercise.lesson.id {
      <RackedExercise exercise={exercise} on.choose={on.choose()}/>
    }
  </div>
}

view RackedExercise(exercise: Exercise, on.choose) {
  live standing = saves.standing_of(exercise.lesson)
  live is_open = exercise.lesson.id == game.lesson.id

  <a
    href={address.of_exercise(exercise)}
    aria-label="{exercise.lesson.title}, {@standing.name}"
    aria-current={if @is_open { "page" } else { none }}
    on.click={on.choose()}
    on.keydown={move_focus(event, exercise.number - 1)}
  >
    <Tile standing={@standing} is_open={@is_open} text="{exercise.number}"/>
  </a>
}

// Tab reaches every exercise, but the arrow keys, Home and End are quicker.
fn move_focus(event: KeyEvent, from: Int) {
  if event.alt or event.meta { return }  // With these, an arrow means Back or Forward.
  to = match event.key {
    "ArrowLeft" => from - 1
    "ArrowRight" => from + 1
    "ArrowUp" => from - exercises_a_row()
    "ArrowDown" => from + exercises_a_row()
    "Home" => 0
    "End" => exercises_a_grade - 1
    else => return
  }

  event.prevent_default()
  if 0 <= to < exercises_a_grade { Window.focus_match(".rack a", to) }
}

// The style sheet decides this, and the browser lists a width for each column that it drew.
fn exercises_a_row() -> Int {
  rack = document.query_selector(".rack") else panic("an exercise is drawn in a rack")
  window.get_computed_style(rack).get_property_value("grid-template-columns").words().list().size
}

pub view HomeworkRack(on.choose) {
  // The teacher has to search each one afresh, so this is kept apart from what changes with a move.
  live known = saves.ids.filter_map(id => homework.from_id(id)).sorted_by(own => own.words)
  live listed = @known.filter(own => saves.is_listed(own))

  if @listed.is_empty() {
    <p class="aside">"There’s no homework here yet. Set your own with + on the shelf."</p>
  } else {
    <p class="aside"><Tally lessons={@listed}/></p>
    <div class="homework">
      for lesson in @listed {
        <RackedHomework
          lesson={lesson}
          has_namesake={@listed.count(other => other.words[..3] == lesson.words[..3]) > 1}
          on.choose={on.choose()}
        />
      }
    </div>
  }
}

view RackedHomework(lesson: Lesson, has_namesake: Bool, on.choose) {
  live standing = saves.standing_of(lesson)
  live is_open = lesson.id == game.lesson.id

  <a
    href={address.of_homework(lesson)}
    aria-current={if @is_open { "page" } else { none }}
    on.click={on.choose()}
  >
    <Tile standing={@standing} is_open={@is_open}/>
    <span>
      <b>"{lesson.words[..3].join(" ")} "</b>
      if has_namesake { <small>"{lesson.words[3..].join(" ")} "</small> }
      <small>
        {@standing.name} if @is_open { ", open now" }
      </small>
    </span>
  </a>
}

pub view Tally(lessons: List<Lesson>) {
  <small class="tally">{progress.tally(lessons.map(lesson => saves.standing_of(lesson)))}</small>
}

view Tile(standing: Standing, is_open: Bool = false, text: Str = "") {
  <span class="tile {standing.name}" class.open={is_open}>
    {text}
    match standing {
      :untouched => {}
      :begun => <Icon name={icons.pencil}/>
      :sealed => <Seal rating={:fits}/>
      :gold => <Seal rating={:gold}/>
    }
  </span>
}
