// Writes a word with the fewest marks. Taking the longest sign at each step isn't enough: with
// signs for HE and EART, that would write HEART as HE·A·R·T, where H·EART is shorter.
import ./marks { Mark, is_fewest, meaning, spells }

// The best way to go on from one position in a word.
data Step { mark: Mark, next: Size, marks_left: Size }

pub fn spell(word: [u8], runs: [Text]) -> List<Mark> {
  claim spells(result, word, runs)
  claim is_fewest(result.size, word, runs)
  claim terminates

  // However poor the signs are, they never make a word longer than it is in plain letters.
  claim result.size <= word.size

  steps = plan(word, runs)
  var marks = List<Mark>(), at = 0
  while at < word.size {
    invariant marks.size <= at <= word.size and spells(marks, word[..at], runs)
    invariant marks.size + steps[at].marks_left == steps[0].marks_left

    marks.push(steps[at].mark)
    at = steps[at].next
  }

  prove every other: List<Mark> {
    if spells(other, word, runs) { marks.size <= other.size }
  } by {
    if spells(other, word, runs) { no_shorter_way(other, word, runs, steps, 0) }
  }

  marks
}

// Finds the best step from each position, working back from the end of the word.
fn plan(word: [u8], runs: [Text]) -> List<Step> {
  claim result.size == word.size + 1 and result[word.size].marks_left == 0
  claim every at in 0..word.size { is_best(result[at], at, word, runs, result) }

  var steps = List.filled(word.size + 1, Step { mark: :letter(0), next: 0, marks_left: 0 })
  for at in reverse 0..word.size {
    // A step only looks ahead, so those that have been found stay the best.
    invariant every later in at + 1..word.size { is_best(steps[later], later, word, runs, steps) }

    steps[at] = best_step(at, word, runs, steps)
  }

  steps
}

fn best_step(at: Size, word: [u8], runs: [Text], steps: [Step]) -> Step {
  require at < word.size and steps.size == word.size + 1
  claim is_best(result, at, word, runs, steps)

  var best = Step {
    mark: :letter(word[at]),
    next: at + 1,
    marks_left: steps[at + 1].marks_left + 1,
  }

  for place, run in runs {
    if run.is_empty() or not word[at..].starts_with(run) { continue }
    next = at + run.size
    marks_left = steps[next].marks_left + 1

    // On a tie the later sign wins, which is the longer one.
    if marks_left <= best.marks_left { best = Step { mark: :sign(place), next, marks_left } }
  }

  best
}

spec fn is_best(step: Step, at: Int, word: [u8], runs: [Text], steps: [Step]) -> Bool {
  is_sound(step, at, word, runs, steps) and beats_all(step, at, word, runs, steps)
}

// The step's mark covers the letters that it skips, and its count is right.
spec fn is_sound(step: Step, at: Int, word: [u8], runs: [Text], steps: [Step]) -> Bool {
  0 <= at < step.next <= word.size < steps.size
    and (if step.mark is :sign(place) { place < runs.size })
    and meaning(step.mark, runs) == word[at..step.next]
    and step.marks_left == steps[step.next].marks_left + 1
}

// Neither the plain letter nor any sign that matches here leads to fewer marks.
spec fn beats_all(step: Step, at: Int, word: [u8], runs: [Text], steps: [Step]) -> Bool {
  0 <= at < word.size < steps.size
    and step.marks_left <= steps[at + 1].marks_left + 1
    and every run in runs {
      if run.size > 0 and appears_at(word, run.bytes, at) {
        step.marks_left <= steps[at + run.size].marks_left + 1
      }
    }
}

// Any spelling starts with some mark, which the best step is at least as good as, and so on.
proof fn no_shorter_way(other: [Mark], word: [u8], runs: [Text], steps: [Step], at: Int) {
  require 0 <= at <= word.size and spells(other, word[at..], runs)
  require steps.size == word.size + 1 and steps[word.size].marks_left == 0
  require every from in 0..word.size { is_best(steps[from], from, word, runs, steps) }
  claim steps[at].marks_left <= other.size
  decreases other.size

  if other.size > 0 {
    first = meaning(other[0], runs)
    rest = other[1..].flat_map(mark => meaning(mark, runs))
    prove other == [other[0]] + other[1..]
    prove word[at..] == first + rest
    prove word[at + first.size..] == rest
    prove appears_at(word, first, at)
    no_shorter_way(other[1..], word, runs, steps, at + first.size)
  }
}
