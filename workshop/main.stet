// Shows how the hasty pupil and the teacher do on the school's lessons.
import /site/src/lessons { curriculum }
import ./solvers

fn main() {
  for lesson in curriculum {
    hasty = solvers.hasty_pupil(lesson.words)
    Console.print("{lesson.title}: {hasty.space}, {solvers.teacher(lesson.words, hasty).space}")
  }
}
