const lesson: List<Text> = ["BRING", "SPRING", "SINGING", "GIN"]

test "with no signs, a tablet takes a space for each letter" {
  expect Tablet(lesson, []).space() == 21
}

test "a definition counts, with a space for the sign itself" {
  tablet = Tablet(lesson, ["ING"])
  expect (tablet.definition_space(), tablet.word_space(), tablet.space()) == (4, 13, 17)
}

test "a sign that no word uses still takes its space" {
  expect Tablet(lesson, ["XYZ"]).space() == 25
}

test "a definition uses earlier signs, but not later ones or itself" {
  expect Tablet(lesson, ["ING", "RING"]).definitions[1] == [:letter('R'), :sign(0)]
  expect Tablet(lesson, ["RING", "ING"]).definitions.map(marks => marks.size) == [4, 3]
}

test "signs inside signs read back as the lesson" {
  tablet = Tablet(lesson, ["IN", "ING", "RING"])
  expect tablet.words[0] == [:letter('B'), :sign(2)]
  expect tablet.read_back().map(word => word.utf8_lossy()) == lesson
}
