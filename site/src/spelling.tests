type Letter = a | b | c

fn text_of(letters: [Letter], most: Size) -> Text {
  letters[..min(letters.size, most)].map(letter => letter.name).join("")
}

// Tries every way to write the word.
fn fewest_by_trial(word: Str, runs: [Text]) -> Int {
  if word.is_empty() { return 0 }
  var fewest = fewest_by_trial(word[1..], runs)
  for run in runs {
    if run.is_empty() { continue }
    if word.strip_prefix(run) is some(rest) { fewest = min(fewest, fewest_by_trial(rest, runs)) }
  }

  fewest + 1
}

test "with no signs, a word is its letters" {
  expect spell("EAR", []) == [:letter('E'), :letter('A'), :letter('R')]
  expect spell("", ["EAR"]).is_empty()
}

test "a sign can be used twice in a word" {
  expect spell("SINGING", ["ING"]) == [:letter('S'), :sign(0), :sign(0)]
}

test "a sign that comes first is passed over for one that saves more" {
  expect spell("HEART", ["HE", "EART"]) == [:letter('H'), :sign(1)]
}

test "two short signs are used where they beat a long one" {
  expect spell("STRING", ["STR", "ING", "TRIN"]) == [:sign(0), :sign(1)]
}

test "it agrees with trying every way" (letters: List<Letter>, signs: List<List<Letter>>) {
  word = text_of(letters, 9)
  runs = Set.of(signs.map(sign => text_of(sign, 4))).keys()
  expect spell(word, runs).size == fewest_by_trial(word, runs)
}
