import /site/src/lessons { curriculum }

test "the school's first, second and fifth lessons are of the three grades" {
  expect [0, 1, 4].map(place => Draft(copy curriculum[place].words).grade())
    == [:easy, :middling, :hard]
}

test "a list is of no use if it saves too little, needs too few signs or has been used" {
  draft = Draft(curriculum[0].words)
  expect draft.is_usable([]) and not draft.is_usable([draft])
  expect not Draft(words_in("NIGHT LIGHT SIGHT RIGHT MIGHT TIGHT")).is_usable([])
  padding = words_in("ABCDEFGHIJKLM NOPQRSTUVWXYZ MLKJIHGFEDCBA ZYXWVUTSRQPON")
  expect not Draft(draft.words + padding).is_usable([])
}

test "it composes as many of each grade as it's asked for" {
  set_time_limit(120s)
  var dice = random.new(1)
  drafts = compose(1, edit dice)
  expect drafts.map(draft => draft.grade()) == [:easy, :middling, :hard]
  expect drafts.all(draft => Set.of(draft.words).size == 20)
}
