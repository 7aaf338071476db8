// Runs of letters within a word.

// The letters `from..to` of a word, or of the run that a definition spells out.
pub data Span { text: Text, from: Int, to: Int } where 0 <= from < to <= text.size

pub fn Span.letters(self) -> Text { @text[@from..@to] }

// The shortest span that has both, if they're in the same text.
pub fn Span.reaching(self, other: Span) -> Span? {
  if other.text != @text { return none }
  Span { text: @text, from: min(@from, other.from), to: max(@to, other.to) }
}

// Whether any of its letters is part of a place where `run` occurs.
pub fn Span.touches(self, run: Str) -> Bool {
  for start in max(0, @from - run.size + 1)..@to {
    if @text.bytes[start..].starts_with(run) { return not run.is_empty() }
  }

  false
}
