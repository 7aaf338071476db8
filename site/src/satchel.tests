import ./lessons { curriculum }

test "only a tablet that fits is recorded, and the shortest one stays" {
  var satchel = Satchel(), list = SignList(), bests = List<Int?>()

  // These take the first lesson to 87, 75, 68, 71, 67 and 73 marks, and its clay holds 72.
  for run in ["IGHT", "ING", "OUND", "ZZ", "RING", "QQQQQ"] {
    if run == "RING" { list.flatten("ZZ") }
    list.invent(run)
    satchel.hand_in(curriculum[0], list)
    bests.push(satchel.best(curriculum[0]))
  }

  expect bests == [none, none, 68, 68, 67, 67]
  expect satchel.best(curriculum[1]) is none
}

test "all homework that's set is remembered, with the one that an earlier version kept" {
  var satchel = from_text(`{"work":{},"latest_homework":"A,B"}`) else panic("it wasn't read")
  for id in ["C,D", "E,F", "C,D", "E,F", "E,F"] { satchel.remember_homework(id) }
  reread = from_text(json.encode(satchel)) else panic("it wasn't read back")
  expect ["A,B", "C,D", "E,F", "G,H", ""].map(id => reread.was_set(id))
    == [true, true, true, false, false]
  expect reread.latest_homework == "E,F" and reread.earlier_homework.size == 3
}

test "damage to a save spares the earlier homework that can be read, and the seals" {
  for (list, kept) in [(`["A,B",7,"C,D"]`, "A,B C,D"), ("7", "")] {
    text = `{"work":{"1":{"best":70}},"earlier_homework":` + list + "}"
    satchel = from_text(text) else panic("it wasn't read")
    expect satchel.earlier_homework.join(" ") == kept and satchel.best(curriculum[0]) == 70
  }
}
