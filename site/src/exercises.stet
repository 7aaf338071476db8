// The three hundred exercises.

// Players know these as grades. `spare` is how many more marks the clay holds than the teacher
// needs.
pub table Difficulty | label: Str | spare: Int {
  easy               | "Easy"     | 4
  middling           | "Middling" | 2
  hard               | "Hard"     | 2
}

pub const exercises_a_grade = 100
