import ./lessons { curriculum }
import ./samples { after_following_advice, list_of }

expect advise(curriculum[0], list_of([])) == :invent("IGHT")
expect advise(curriculum[0], list_of(["GHT"])) == :invent("ING")
expect advise(curriculum[0], list_of(["GHT", "IGHT"])) == :flatten("GHT")
expect advise(curriculum[0], list_of(["ING", "OUND", "IGHT", "RING"])) == :nothing_to_add

// Each pick is a word, a place in it and a length.
test "following the advice leads to the gold seal from any signs" (
  number: u8,
  picks: List<(u8, u8, u8)>,
) {
  set_time_limit(120s)
  lesson = curriculum[Int(number) % curriculum.size]
  var list = SignList()
  for (line, from, length) in picks {
    word = lesson.words[Int(line) % 20]
    run = word[Int(from) % word.size..].first_bytes(2 + Int(length) % 5)
    list.invent(run) catch _ { continue }
  }

  advised = after_following_advice(lesson, list)
  expect Tablet(lesson.words, advised.runs()).space() <= lesson.teachers_space()
}
