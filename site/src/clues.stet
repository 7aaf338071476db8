// Ways to point a pupil at a run of letters, without spelling it out.

pub type Clue =
  | shared(size: Size, first: Text, second: Text)
  | repeated(size: Size, word: Text)
  | placed(from: Size, to: Size, word: Text)

// Whether a pupil who followed the clue could come to these letters.
spec fn fits(clue: Clue, letters: [u8]) -> Bool {
  match clue {
    :shared(size, first, second) => letters.size == size
      and any at in 0..=first.size { is_shared(letters, first, at, second) }
    :repeated(size, word) => letters.size == size
      and any at in 0..word.size { comes_back(letters, word, at) }
    :placed(from, to, word) => from <= to <= word.size and word.bytes[from..to] == letters
  }
}

spec fn is_shared(letters: [u8], first: Str, at: Int, second: Str) -> Bool {
  appears_at(first.bytes, letters, at) and second.bytes.contains(letters)
}

spec fn comes_back(letters: [u8], word: Str, at: Int) -> Bool {
  0 <= at < word.size
    and appears_at(word.bytes, letters, at)
    and word.bytes[at + 1..].contains(letters)
}

spec fn fits_only(clue: Clue, run: [u8]) -> Bool {
  fits(clue, run) and every other: List<u8> {
    if fits(clue, other) { other == run }
  }
}

// Saying where the run is gives the most away, so that's the last resort.
pub fn clue_to(run: Str, words: [Text]) -> Clue {
  require not run.is_empty() and words.any(word => word.contains(run))
  claim fits_only(result, run.bytes)

  examples = words.filter(word => word.contains(run))
  for place, first in examples {
    for second in examples[place + 1..] {
      if share_only(first, second, run) { return :shared(run.size, first, second) }
    }
  }

  for word in examples {
    if repeats_only(word, run) { return :repeated(run.size, word) }
  }

  from = examples[0].bytes.find_bytes(run) else panic("an example has the run in it")
  :placed(from, from + run.size, examples[0])
}

fn share_only(first: Str, second: Str, run: [u8]) -> Bool {
  spec clue = Clue.shared(run.size, first, second)
  claim if result { fits_only(clue, run) }

  var is_found = false
  for from in 0..=first.size - run.size {
    invariant if is_found { fits(clue, run) }
    invariant every other: List<u8> {
      every at in 0..from {
        if other.size == run.size and is_shared(other, first, at, second) { other == run }
      }
    }

    letters = first.bytes[from..from + run.size]
    if not second.bytes.contains(letters) { continue }
    if letters != run { return false }
    is_found = true
  }

  is_found
}

fn repeats_only(word: Str, run: [u8]) -> Bool {
  spec clue = Clue.repeated(run.size, word)
  claim if result { fits_only(clue, run) }

  var is_found = false
  for from in 0..word.size - run.size {
    invariant if is_found { fits(clue, run) }
    invariant every other: List<u8> {
      every at in 0..from {
        if other.size == run.size and comes_back(other, word, at) { other == run }
      }
    }

    letters = word.bytes[from..from + run.size]
    if not word.bytes[from + 1..].contains(letters) { continue }
    if letters != run { return false }
    is_found = true
  }

  is_found
}

pub fn Clue.put_in_words(self) -> Text {
  match self {
    :shared(size, first, second) => "Look for {size} letters that {first} and {second} share."
    :repeated(size, word) => "Look for {size} letters that keep coming back in {word}."
    :placed(0, to, word) if to == word.size => "Look at the whole of {word}."
    :placed(0, to, word) => "Look at the first {to} letters of {word}."
    :placed(from, to, word) if to == word.size => "Look at the last {to - from} letters of {word}."
    :placed(from, to, word) => "Look at letters {from + 1} to {to} of {word}."
  }
}
