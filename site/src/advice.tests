import ./lessons { curriculum }

fn list_of(runs: [Str]) -> SignList {
  var list = SignList()
  for run in runs { list.invent(run) }
  list
}

expect advise(curriculum[0], list_of([])) == :invent("IGHT")
expect advise(curriculum[0], list_of(["GHT"])) == :invent("ING")
expect advise(curriculum[0], list_of(["GHT", "IGHT"])) == :flatten("GHT")
expect advise(curriculum[0], list_of(["ING", "OUND", "IGHT", "RING"])) == :nothing_to_add

// Each pick is a word, a place in it and a length.
test "following the advice leads to the gold seal from any signs" (
  number: u8,
  picks: List<(u8, u8, u8)>,
) {
  set_time_limit(120s)
  lesson = curriculum[Int(number) % curriculum.size]
  var list = SignList()
  for (line, from, length) in picks {
    word = lesson.words[Int(line) % 20]
    run = word[Int(from) % word.size..].first_bytes(2 + Int(length) % 5)
    list.invent(run) catch _ { continue }
  }

  for _ in 0..list.signs.size + lesson.answer.size {
    match advise(lesson, list) {
      :invent(run) => list.invent(run)
      :flatten(run) => list.flatten(run)
      :nothing_to_add => break
    }
  }

  expect Tablet(lesson.words, list.runs()).space() <= lesson.teachers_space()
}
