import ./exercises { catalog }
import ./lessons { curriculum, words_in }

fn said(run: Str, words: Str) -> Text { clue_to(run, words_in(words)).put_in_words() }

test said {
  "TH", "THROUGH THOUGH THROW" => "Look for 2 letters that THOUGH and THROW share."
  "TH", "OUT THROUGH THOUGH"   => "Look at the first 2 letters of THROUGH."
  "OU", "THROUGH THOUGH"       => "Look at letters 4 to 5 of THROUGH."
  "GH", "THROUGH THOUGH"       => "Look at the last 2 letters of THROUGH."
  "OUT", "OUT THOUGH"          => "Look at the whole of OUT."
  "AB", "CAT ABXABYABZAB"      => "Look for 2 letters that keep coming back in ABXABYABZAB."
  "ANA", "BANANA"              => "Look for 3 letters that keep coming back in BANANA."
  "AN", "BANANA"               => "Look at letters 2 to 3 of BANANA."
}

fn number(digits: Str) -> Int { digits.to_int() else panic("not a number") }

fn runs_in(word: Str, size: Int) -> List<Text> {
  List.filled_by(word.size - size + 1, from => Text(word[from..from + size]))
}

// Every run that a pupil could take the sentence to mean.
fn readings(sentence: Str) -> List<Text> {
  match words_in(sentence.replace(".", "")) {
    ["Look", "for", size, "letters", "that", first, "and", second, "share"] =>
      runs_in(first, number(size)).filter(run => second.contains(run))
    ["Look", "for", size, "letters", "that", "keep", "coming", "back", "in", word] => {
      all = runs_in(word, number(size))
      all.filter(run => all.count(other => other == run) > 1)
    }
    ["Look", "at", "the", "whole", "of", word] => [word]
    ["Look", "at", "the", "first", size, "letters", "of", word] => [word[..number(size)]]
    ["Look", "at", "the", "last", size, "letters", "of", word] => [word[word.size - number(size)..]]
    ["Look", "at", "letters", first, "to", last, "of", word] => [
      word[number(first) - 1..number(last)],
    ]
    else => panic("not a hint")
  }
}

test "what's said about any of the teacher's signs fits that run and no other" {
  for lesson in curriculum + catalog.map(exercise => exercise.lesson) {
    for run in lesson.answer {
      expect Set.of(readings(clue_to(run, lesson.words).put_in_words())) == Set.of([run])
    }
  }
}
