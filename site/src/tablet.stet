// A tablet is a lesson written out with some signs: first their definitions, and then the words.
import ./marks { Mark, is_fewest, is_legible, meaning, spells }
import ./spelling { spell }

// `words` and `runs` are what the scribe had in mind. Only `definitions`, and the words'
// `spellings`, are on the clay.
pub type Tablet {
  pub readonly words: List<Text>,
  pub readonly runs: List<Text>,
  pub readonly definitions: List<List<Mark>>,
  pub readonly spellings: List<List<Mark>>,
}
  // Every sign is defined once, with letters and earlier signs alone, so none depends on itself.
  claim @definitions.size == @runs.size
  claim every place in 0..@runs.size {
    is_best_spelling(@definitions[place], @runs[place], @runs[..place])
  }
  // Every word is there, with the fewest marks that the signs allow.
  claim @spellings.size == @words.size
  claim every line in 0..@words.size { is_best_spelling(@spellings[line], @words[line], @runs) }

spec fn is_best_spelling(marks: [Mark], text: Str, runs: [Text]) -> Bool {
  spells(marks, text.bytes, runs) and is_fewest(marks.size, text.bytes, runs)
}

pub fn Tablet.new(words: [Text], runs: [Text]) -> Tablet {
  claim result.words == words and result.runs == runs

  var definitions = List<List<Mark>>()
  for place, run in runs { definitions.push(spell(run, runs[..place])) }
  Tablet { words, runs, definitions, spellings: words.map(word => spell(word, runs)) }
}

// A definition takes one space for the sign itself, and one for each mark that explains it.
pub fn Tablet.definition_space(self) -> Int { @definitions.sum(marks => 1 + marks.size) }

pub fn Tablet.word_space(self) -> Int { @spellings.sum(marks => marks.size) }

pub fn Tablet.space(self) -> Int {
  claim result
    == @runs.size + @definitions.sum(marks => marks.size) + @spellings.sum(marks => marks.size)
  claim result >= @words.count(word => not word.is_empty())

  @definition_space() + @word_space()
}

// Reads the tablet as a stranger would, from the marks on the clay alone: learns each sign in turn
// from its definition, and then expands the words. That gives back the lesson, letter for letter.
pub fn Tablet.read_back(self) -> List<List<u8>> {
  claim result == @words.map(word => word.bytes)
  claim terminates

  var learned = List<List<u8>>()
  for place, definition in @definitions {
    invariant has_learned(learned, @runs[..place])

    learned.push(expand(definition, learned))
  }

  var read = List<List<u8>>()
  for line, marks in @spellings {
    invariant has_learned(read, @words[..line])

    read.push(expand(marks, learned))
  }

  read
}

fn expand(marks: [Mark], learned: [List<u8>]) -> List<u8> {
  proved require is_legible(marks, learned.size)
  claim result == marks.flat_map(mark => reading(mark, learned))

  var letters = List<u8>()
  for mark in marks {
    match mark {
      :letter(letter) => letters.push(letter)
      :sign(place) => letters.extend(learned[place])
    }
  }

  letters
}

spec fn reading(mark: Mark, learned: [List<u8>]) -> [u8] {
  match mark {
    :letter(letter) => [letter]
    :sign(place) => if place < learned.size { learned[place] } else { [] }
  }
}

spec fn has_learned(learned: [List<u8>], runs: [Text]) -> Bool {
  learned.size == runs.size and every place in 0..runs.size { learned[place] == runs[place].bytes }
}
