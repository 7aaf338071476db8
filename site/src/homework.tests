import ./lessons { curriculum }

const nineteen = "a b c d e f g h i j k l m n o p q r s"

expect read_words("{nineteen},\r\n\tTee,").last() == "TEE"
expect read_words("") fails Problem.wrong_count(0)
expect read_words(nineteen) fails Problem.wrong_count(19)
expect read_words("{nineteen} t u") fails Problem.wrong_count(21)
expect read_words("{nineteen} A") fails Problem.repeated("A")
expect read_words("{nineteen} don't") fails Problem.not_a_word("don't")
expect read_words("{nineteen} characteristics") fails Problem.too_long("CHARACTERISTICS")
expect set_lesson("{nineteen} characteristic") fails Problem.nothing_in_common

test "the clay has an eighth of the teacher's saving to spare" {
  lesson = set_lesson(curriculum[0].words.join(" "))
  expect (lesson.letter_count(), lesson.teachers_space(), lesson.capacity) == (106, 67, 71)
  expect set_lesson(lesson.id) == lesson
}

test "the longest words, with the most in common, can be set" {
  words = List.filled_by(
    20,
    n => (n * 797 + 13).hex(4).bytes
        .map(c => ["ABAB", "BAA", "BBAB"][Int(c) % 3])
        .join("")
        .first_bytes(13)
      + "{Char(u8(65 + n))}",
  )
  lesson = set_lesson(words.join(" "))
  expect lesson.letter_count() > 260 and lesson.answer.size <= 12
}

// A sign for RING saves one mark. Fifty runs such as AAAA occur more, but overlap and save nothing.
test "runs that overlap themselves don't hide the one sign that helps" {
  stutters = List.filled_by(10, n => "{Char(u8(65 + n))}".repeat(7)).join(" ")
  expect set_lesson("{stutters} ring rings k l m n o p q r").answer == ["RING"]
}

// These have the property White_Space in Unicode's PropList.txt.
fn is_white_space(code: u32) -> Bool {
  code is 0x9..=0xd | 0x20 | 0x85 | 0xa0 | 0x1680 | 0x2000..=0x200a | 0x2028 | 0x2029 | 0x202f
    | 0x205f | 0x3000
}

test "a comma and any white space separate words, and no other character does" {
  set_time_limit(120s)
  for code in u32(0)..=0x10ffff {
    between = Char.of(code) else continue
    text = "{between}a{between}{between}b{between}"
    expected: List<Text> = if is_white_space(code) or between == ',' { ["a", "b"] } else { [text] }
    expect split(text) == expected
  }
}

expect read_words("{nineteen} t\u{200b}") fails Problem.not_a_word("t\u{200b}")
expect read_words("{nineteen} t\u{feff}") fails Problem.not_a_word("t\u{feff}")
