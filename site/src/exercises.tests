// Every exercise is held to the rules, by the plain model's count. That shares no code with the
// page, or with the workshop that composed them.
import codec
import sha256
import ./model { hasty_signs, new_runs, saving, space, without }
import ./samples { after_following_advice, list_of }

test "there are a hundred of each grade, each with its own address and title" {
  expect catalog.size == 300
  for place, exercise in catalog {
    (label, number) = (["Easy", "Middling", "Hard"][place / 100], place % 100 + 1)
    expect exercise.grade.label == label and exercise.number == number
    expect exercise.lesson.title == "{label} {number}"
    expect find("{label.lower_ascii()}-{number}") == exercise
  }
}

test "each has twenty different words, shares ten at most with another, and they use 800 or more" {
  for place, exercise in catalog {
    words = exercise.lesson.words
    expect words.size == 20 and Set.of(words).size == 20
    expect words.all(word => word.size <= 14 and word.bytes.all(c => c is 'A'..='Z'))
    for other in catalog[..place] {
      expect words.count(word => other.lesson.words.has(word)) <= 10
    }
  }

  expect Set.of(catalog.flat_map(exercise => exercise.lesson.words)).size >= 800
}

test "each is too long as it's set, and the teacher's 4 to 12 signs save a quarter and earn gold" {
  for exercise in catalog {
    lesson = exercise.lesson
    (letters, count) = (space(lesson.words, []), space(lesson.words, lesson.answer))
    expect 4 <= lesson.answer.size <= 12 and 4 * (letters - count) >= letters
    expect lesson.teachers_space() == count
    expect lesson.capacity - count == if exercise.grade == :easy { 4 } else { 2 }
    expect letters > lesson.capacity
    expect lesson.rating(Tablet(lesson.words, list_of(lesson.answer).runs()).space()) == :gold
  }
}

test "adding, flattening or swapping one sign never beats the teacher" {
  set_time_limit(120s)
  for exercise in catalog {
    (words, answer) = (exercise.lesson.words, exercise.lesson.answer)
    for kept in answer.map(run => without(answer, run)) + [answer] {
      behind = space(words, kept) - space(words, answer)
      expect behind >= 0
      expect new_runs(words, kept).filter(run => saving(words, kept, run) > behind) == []
    }
  }
}

test "the hasty pupil does as each one's grade says, and the hints lead from there to gold" {
  set_time_limit(120s)
  for exercise in catalog {
    lesson = exercise.lesson
    runs = hasty_signs(lesson.words)
    (marks, count) = (space(lesson.words, runs), space(lesson.words, lesson.answer))
    match exercise.grade {
      :easy => expect marks == count
      :middling => expect count < marks <= lesson.capacity
      :hard => expect marks > lesson.capacity
    }

    advised = after_following_advice(lesson, list_of(runs))
    expect space(lesson.words, advised.runs()) <= count
  }
}

// If this fails, mend the exercises and not the digest. Players have seals and links for these.
test "every address still gives the words, the clay and the teacher's count that it first did" {
  lines = catalog.map(exercise => {
    lesson = exercise.lesson
    "{lesson.id} {lesson.words.join(" ")} {lesson.capacity} {lesson.teachers_space()}\n"
  })

  expect codec.hex(sha256.sha256(lines.join("")))
    == "f3571fb17e1626a1113261440f68fc26c475471b3cb3ffd83a8b8b77c40cf9bf"
}
