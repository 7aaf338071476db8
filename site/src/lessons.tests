import ./samples { list_of }

test "every lesson has twenty different words" {
  for lesson in curriculum {
    expect lesson.words.size == 20 and Set.of(lesson.words).size == 20
  }
}

test "no lesson fits as it's set, and a pupil can fit each with the teacher's signs" {
  for lesson in curriculum {
    expect lesson.rating(lesson.letter_count()) == :too_long
    expect lesson.rating(Tablet(lesson.words, list_of(lesson.answer).runs()).space()) == :gold
  }
}

// These came from the separate program that searched for the answers.
test "the lessons and their answers take the space that they were designed to" {
  expect curriculum.map(lesson => lesson.letter_count()) == [106, 134, 127, 108, 155, 121, 134]
  expect curriculum.map(lesson => lesson.teachers_space()) == [67, 78, 79, 76, 79, 90, 90]
}

test "a tablet that's exactly full fits" {
  expect [73, 72, 68, 67, 66].map(space => curriculum[0].rating(space))
    == [:too_long, :fits, :fits, :gold, :gold]
}
