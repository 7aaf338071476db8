import /site/src/lessons { curriculum, words_in }

fn hasty_on(number: Int) -> (Text, Int) {
  tried = hasty_pupil(curriculum[number - 1].words)
  (tried.runs.join(" "), tried.space)
}

test hasty_on {
  1 => ("ING IGHT OUND RING", 67)
  2 => ("AIN ABLE OUNT TAIN COUNT TABLE", 79)
  5 => ("AND ING NDER NDING STAND UNDER ENDING LUNDER", 82)
}

expect hasty_pupil(words_in("CAT DOG EEL")) == Attempt { runs: [], space: 9 }

test "the teacher finds the counts of the school's lessons" {
  set_time_limit(120s)
  lesson = curriculum[each(0..7)]
  expect teacher(lesson.words, hasty_pupil(lesson.words)).space == lesson.teachers_space()
}
