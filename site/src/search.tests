import random
import ./appraisal
import ./lessons { curriculum }

test "it finds the answer to the first lesson" {
  expect good_signs(curriculum[0].words).runs().sorted() == ["IGHT", "ING", "OUND", "RING"]
}

test "it never beats a school lesson's answer, and keeps no idle sign" {
  lesson = curriculum[each(0..7)]
  list = good_signs(lesson.words)
  expect lesson.teachers_space()
    <= Tablet(lesson.words, list.runs()).space()
    < lesson.letter_count()
  for run in list.runs() { expect appraisal.worth(lesson.words, list, run) > 0 }
}

test "words with nothing in common get no signs" {
  expect good_signs(["CAT", "DOG", "EEL"]).signs.is_empty() and good_signs([]).signs.is_empty()
}

// The least space that the words take with one sign or none, found by trying every run.
fn best_with_one_sign(words: [Text]) -> Int {
  var runs = Set<Text>()
  for word in words {
    for from in 0..word.size {
      for to in from + 2..=word.size { runs.add(word[from..to]) }
    }
  }

  var best = Tablet(words, []).space()
  for run in runs { best = min(best, Tablet(words, [run]).space()) }
  best
}

// Most of the words go round a few letters, as HAHAHA does, so that their runs overlap.
test "it finds signs whenever one would help" {
  set_time_limit(120s)
  var dice = random.new(u64(each(0..40))), letters = List.filled_by(26, n => "{Char(u8(65 + n))}")
  dice.shuffle(edit letters)
  var words = List<Text>()
  for n in 0..18 {
    period = if n < 10 { letters[n..=n] } else { letters[2 * n - 10..2 * n - 8] }
    words.push(period.join("").repeat(7).first_bytes(6 + dice.below(2)))
  }

  words.extend(List.filled_by(2, n => letters[..3 + dice.below(3)].join("") + letters[10 + n]))
  plain = Tablet(words, []).space()
  expect (Tablet(words, good_signs(words).runs()).space() < plain)
    == (best_with_one_sign(words) < plain)
}
