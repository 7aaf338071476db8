// Prints the text of site/src/exercises.txt, which takes a few minutes in an optimized build.
import random
import /site/src/exercises { Grade, exercises_a_grade }
import ./composer

fn main() {
  var dice = random.new(1)
  drafts = composer.compose(exercises_a_grade, edit dice)
  for grade in Grade.all {
    // Each grade starts with the exercises that need the fewest signs.
    graded =
      drafts.filter(draft => draft.grade() == grade).sorted_by(draft => draft.teacher.runs.size)
    for place, draft in graded {
      Console.print(
        "{grade.name}-{place + 1}: {draft.words.join(" ")} / {draft.teacher.runs.join(" ")}"
      )
    }
  }
}
