// Marks, and what it means to read them.

// A mark takes one space on the clay. A sign is known by its place in the sign list.
pub type Mark = letter(u8) | sign(Size)

// Whether a reader who has learned only the first `known` signs can read every mark.
pub spec fn is_legible(marks: [Mark], known: Int) -> Bool {
  every mark in marks {
    if mark is :sign(place) { place < known }
  }
}

// The letters that a mark stands for, where `runs` has the letters of each sign.
pub spec fn meaning(mark: Mark, runs: [Text]) -> [u8] {
  match mark {
    :letter(letter) => [letter]
    :sign(place) => if place < runs.size { runs[place].bytes } else { [] }
  }
}

// Whether the marks are one way to write these letters with these signs.
pub spec fn spells(marks: [Mark], letters: [u8], runs: [Text]) -> Bool {
  is_legible(marks, runs.size) and marks.flat_map(mark => meaning(mark, runs)) == letters
}

// Whether no way to write these letters with these signs takes fewer marks than `count`.
pub spec fn is_fewest(count: Int, letters: [u8], runs: [Text]) -> Bool {
  every other: List<Mark> {
    if spells(other, letters, runs) { count <= other.size }
  }
}

// Learning more signs doesn't change what's written with the first `known`.
pub proof fn reads_the_same_later(marks: [Mark], letters: [u8], runs: [Text], known: Int) {
  require 0 <= known <= runs.size and spells(marks, letters, runs[..known])
  claim spells(marks, letters, runs)

  prove every mark in marks { meaning(mark, runs) == meaning(mark, runs[..known]) }
}
