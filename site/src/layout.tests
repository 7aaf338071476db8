test "the definitions come first, each after its head, and then the words" {
  cells = cells_of(Tablet(["BRING", "IN"], ["ING", "RING"]))
  expect cells.map(cell => "{cell.part.name} {cell.span.letters()}") == [
    "head ING", "definition I", "definition N", "definition G",
    "head RING", "definition R", "definition ING",
    "word B", "word RING", "word I", "word N",
  ]
  expect cells.count(cell => cell.starts_line()) == 4
  expect Set.of(cells.map(cell => cell.id())).size == 11
}

test "marks run on to the next row, and those past the capacity are moved off the clay" {
  expect corner(11, 14) == Point { x: 514.0, y: 30.0 }
  expect corner(13, 14) == Point { x: 74.0, y: 80.0 }
  expect corner(14, 14) == Point { x: 134.0, y: 114.0 }
}

test "a point is in the cell that's drawn there" {
  for index in 0..30 {
    Point { x, y } = corner(index, 14)
    expect index_at(Point { x: x + 43.0, y: y + 49.0 }, 30, 14) == index
  }

  expect index_at(Point { x: 5.0, y: 40.0 }, 30, 14) is none
}

// The longest tablet has twenty words and twelve definitions, all of fourteen plain letters.
const most_marks = 20 * 14 + 12 * 15

test "on any clay, each mark is to the right of the one before, or below all that came before" {
  for capacity in 0..=20 * 14 {
    var lowest = corner(0, capacity).y
    for index in 1..most_marks {
      (before, here) = (corner(index - 1, capacity), corner(index, capacity))
      is_beside = here.x >= before.x + cell_width and here.y >= before.y
      expect is_beside or here.y >= lowest + cell_height
      expect here.x + cell_width <= width and here.y + cell_height <= height(index + 1)
      lowest = max(lowest, here.y)
    }
  }
}
