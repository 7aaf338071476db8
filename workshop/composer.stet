// Draws lists of words that have much in common, and keeps those that make good exercises.
import random { Rng }
import /site/src/exercises { Grade }
import /site/src/homework { words_a_lesson }
import /site/src/lessons { words_in }
import /site/src/spelling { spell }
import ./solvers { Attempt }

const vocabulary_text: Str = embed "vocabulary.txt"
const vocabulary = words_in(vocabulary_text)

// These are stricter than the rules ask, so that exercises don't feel alike.
const max_shared = 8
const max_uses = 12

const max_revisions = 20

pub data Draft { words: List<Text>, hasty: Attempt, teacher: Attempt }

fn Draft.new(take words: List<Text>) -> Draft {
  hasty = solvers.hasty_pupil(words)
  teacher = solvers.teacher(words, hasty)
  Draft { words, hasty, teacher }
}

fn Draft.lead(self) -> Int { @hasty.space - @teacher.space }

pub fn Draft.grade(self) -> Grade {
  if @lead() == 0 { return :easy }
  if @lead() <= Grade.middling.spare { :middling } else { :hard }
}

fn Draft.is_usable(self, earlier: [Draft]) -> Bool {
  @teacher.runs.size >= 4
    and 4 * @teacher.space <= 3 * @words.sum(word => word.size)
    and earlier.all(other => @words.count(word => other.words.has(word)) <= max_shared)
}

// Returns `count` exercises of each grade.
pub fn compose(count: Int, edit dice: Rng) -> List<Draft> {
  var drafts = List<Draft>()

  // The grades take turns, or the last would be left with the words that no other wanted.
  for _ in 0..count {
    for grade in Grade.all {
      next = next_draft(grade, drafts, edit dice)
      drafts.push(next)
    }
  }

  drafts
}

// The hasty pupil matches the teacher on nine lists in ten, and is hardly ever three marks behind.
// So a list that comes close is revised a word at a time, to widen the teacher's lead.
fn next_draft(grade: Grade, earlier: [Draft], edit dice: Rng) -> Draft {
  stock = vocabulary.filter(word => earlier.count(other => other.words.has(word)) < max_uses)
  loop {
    var draft = Draft(draw_words(stock, edit dice))
    if not draft.is_usable(earlier) or (draft.lead() == 0) != (grade == :easy) { continue }
    for _ in 0..max_revisions {
      if draft.grade() == grade { return draft }
      revised = Draft(draft.revised_words(stock, edit dice))
      if revised.is_usable(earlier) and revised.lead() >= draft.lead() { draft = revised }
    }
  }
}

// Each family of words shares a run with a word that's already there, so their signs compete.
fn draw_words(stock: [Text], edit dice: Rng) -> List<Text> {
  var words = List<Text>()
  while words.size < words_a_lesson {
    source = if words.is_empty() or dice.chance(0.05) { stock } else { words[..] }
    parent = copy source[dice.below(source.size)]
    size = min(parent.size, 3 + dice.below(3))
    from = dice.below(parent.size - size + 1)
    family = stock.filter(word => word.contains(parent[from..from + size]) and not words.has(word))
    if family.size < 3 { continue }
    words.extend(dice.sample(family, min(family.size, 3 + dice.below(4))))
  }

  words.truncate(words_a_lesson)
  dice.shuffle(edit words)
  words
}

// Trades one of the worse words for one of the better in stock.
fn Draft.revised_words(self, stock: [Text], edit dice: Rng) -> List<Text> {
  unused = stock.filter(word => not @words.has(word))
  leaving = dice.sample(@words, 4).min_by(word => @merit(word))
  arriving =
    dice.sample(unused, 150).max_by(word => @merit(word)) else panic("a sample isn't empty")
  @words.map(word => if word == leaving { copy arriving } else { word })
}

// A good word favors the teacher's signs over the pupil's, and saves its quarter of the letters.
fn Draft.merit(self, word: Str) -> Int {
  marks = spell(word, @teacher.runs).size
  8 * (spell(word, @hasty.runs).size - marks) + 3 * word.size - 4 * marks
}
