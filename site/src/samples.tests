// The words, signs, shapes and saved work that several test files share. What they do to the page
// is in play.tests.
import json
import ./advice
import ./drawings { Drawings }
import ./exercises { catalog }
import ./lessons { Lesson }
import ./satchel { Satchel }
import ./shapes { Peg, Shape, Wedge }
import ./signs { SignList }

pub const post: Shape = [wedge(1, 3, 5, 3)]
pub const roof: Shape = [wedge(1, 3, 5, 1), wedge(1, 3, 5, 5)]
pub const hook: Shape = [wedge(3, 3, 3, 3)]

fn wedge(row: Int, column: Int, to_row: Int, to_column: Int) -> Wedge {
  Wedge { head: Peg { x: column - 1, y: row - 1 }, tail: Peg { x: to_column - 1, y: to_row - 1 } }
}

// As homework, these take 92 marks, with room for 58.
pub const ears = lessons.words_in("""
  HEAR HEARD HEART HEARTH EAR EARTH EARLY EARN LEARN YEARN
  YEAR NEAR DEAR FEAR GEAR CLEAR SPEAR SHEAR BEARD PEARL
  """)

pub fn exercise(id: Str) -> Lesson { exercises.find(id)?.lesson else panic("no such exercise") }

pub fn list_of(runs: [Text]) -> SignList {
  var list = SignList()
  for run in runs { list.invent(run) }
  list
}

// It stops after enough steps to flatten every sign and invent all of the teacher's.
pub fn after_following_advice(lesson: Lesson, take list: SignList) -> SignList {
  for _ in 0..list.signs.size + lesson.answer.size {
    match advice.advise(lesson, list) {
      :invent(run) => list.invent(run)
      :flatten(run) => list.flatten(run)
      :nothing_to_add => break
    }
  }

  list
}

// Every Middling exercise has a seal but these.
pub fn middling_but(left: [Int]) -> Satchel {
  var work = Satchel()
  for exercise in catalog[100..200] {
    if not left.has(exercise.number) {
      work.hand_in(exercise.lesson, list_of(exercise.lesson.answer))
    }
  }

  work
}

// The text that the page saves for these drawings.
pub fn saved_drawings(kept: [(Str, Shape)]) -> Text {
  var drawings = Drawings()
  for (run, shape) in kept { drawings.remember(run, shape) }
  json.encode(drawings)
}

// A save in which lesson 1 has been handed in with this count.
pub fn saved_best(marks: Int) -> Text { `{"work":{"1":{"best":` + "{marks}" + "}}}" }
