import ./appraisal
import ./lessons { curriculum }

test "it finds the answer to the first lesson" {
  expect good_signs(curriculum[0].words).runs().sorted() == ["IGHT", "ING", "OUND", "RING"]
}

test "it never beats a school lesson's answer, and keeps no idle sign" {
  lesson = curriculum[each(0..7)]
  list = good_signs(lesson.words)
  expect lesson.teachers_space()
    <= Tablet(lesson.words, list.runs()).space()
    < lesson.letter_count()
  for run in list.runs() { expect appraisal.worth(lesson.words, list, run) > 0 }
}

test "words with nothing in common get no signs" {
  expect good_signs(["CAT", "DOG", "EEL"]).signs.is_empty() and good_signs([]).signs.is_empty()
}
