import ./lessons { curriculum }

test "only a tablet that fits is recorded, and the shortest one stays" {
  var satchel = Satchel(), list = SignList(), bests = List<Int?>()

  // These take the first lesson to 87, 75, 68, 71, 67 and 73 marks, and its clay holds 72.
  for run in ["IGHT", "ING", "OUND", "ZZ", "RING", "QQQQQ"] {
    if run == "RING" { list.flatten("ZZ") }
    list.invent(run)
    satchel.hand_in(curriculum[0], list)
    bests.push(satchel.best(curriculum[0]))
  }

  expect bests == [none, none, 68, 68, 67, 67]
  expect satchel.best(curriculum[1]) is none
}
