const words: List<Text> = ["BRING", "SPRING", "SINGING", "GIN"]

test "with no signs, a tablet takes a space for each letter" {
  expect Tablet(words, []).space() == 21
}

test "a definition counts, with a space for the sign itself" {
  tablet = Tablet(words, ["ING"])
  expect (tablet.definition_space(), tablet.word_space(), tablet.space()) == (4, 13, 17)
}

test "a sign that no word uses still takes its space" {
  expect Tablet(words, ["XYZ"]).space() == 25
}

test "a definition uses earlier signs, but not later ones or itself" {
  expect Tablet(words, ["ING", "RING"]).definitions[1] == [:letter('R'), :sign(0)]
  expect Tablet(words, ["RING", "ING"]).definitions.map(marks => marks.size) == [4, 3]
}

test "signs inside signs read back as the lesson" {
  tablet = Tablet(words, ["IN", "ING", "RING"])
  expect tablet.spellings[0] == [:letter('B'), :sign(2)]
  expect tablet.read_back().map(word => word.utf8_lossy()) == words
}
