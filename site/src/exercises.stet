// The three hundred exercises. The workshop composed them once, and exercises.txt has the last
// word on them now. Changing a line of it would change what an address means, and could take away
// seals that were earned there.
import ./lessons { Lesson, curriculum, words_in }
import ./tablet { Tablet }

// `spare` is how many more marks the clay holds than the teacher needs.
pub table Grade | label: Str | spare: Int {
  easy          | "Easy"     | 4
  middling      | "Middling" | 2
  hard          | "Hard"     | 2
}

pub const exercises_a_grade = 100

pub type Number = Int where 1 <= it <= exercises_a_grade

pub data Exercise { grade: Grade, number: Number, lesson: Lesson }

const catalog_text: Str = embed "exercises.txt"

// Each grade's exercises are in the order of their numbers.
pub const catalog: List<Exercise> =
  catalog_text.lines().map(line => read_line(line) else panic("exercises.txt has a broken line"))

// Work is saved by id. No two of these have the same one, or one that homework could have.
const ids: List<Text> = curriculum.map(lesson => lesson.id) + catalog.map(one => one.lesson.id)
const are_ids_apart: Bool = Set.of(ids).size == ids.size and ids.all(id => not id.has(','))

claim are_ids_apart

pub fn Grade.exercises(self) -> List<Exercise> {
  catalog.filter(exercise => exercise.grade == self)
}

pub fn find(id: Str) -> Exercise? {
  claim if result is some(found) { found.lesson.id == id and catalog.has(found) }
  claim (result is none) == catalog.all(exercise => exercise.lesson.id != id)

  catalog.first_where(exercise => exercise.lesson.id == id)
}

// A line has an id, the words and the teacher's signs, as in "easy-1: HILL CHILL … / CH ILL …".
fn read_line(line: Str) -> Exercise? {
  (id, some(rest)) = line.cut(':') else return none
  (name, some(digits)) = id.cut('-') else return none
  (word_text, some(answer_text)) = rest.cut('/') else return none
  (grade, number) = (try Grade.from_name(name), try Number.of(try digits.to_int()))
  (words, answer) = (words_in(word_text), words_in(answer_text))
  lesson = Lesson {
    id,
    title: "{grade.label} {number}",
    remark: remark(grade),
    capacity: Tablet(words, answer).space() + grade.spare,
    words,
    answer,
  }

  Exercise { grade, number, lesson }
}

table remark(grade: Grade) -> Str {
  :easy     => "Look for the biggest saving each time, and you won’t go far wrong."
  :middling => "Haste will make this fit, but the gold seal takes a second thought."
  :hard     => "A hasty pupil runs out of clay here. Be ready to flatten."
}
