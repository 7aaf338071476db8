// Where each mark goes. Marks run on from row to row with no gaps, so the lesson fits exactly when
// none of them is drawn off the clay.
import ./marks { Mark, meaning, reads_the_same_later, spells }
import ./runs { Span }
import ./tablet { Tablet }

pub const columns = 12
pub const cell_width = 44.0
pub const cell_height = 50.0
pub const margin = 30.0
pub const width = 2.0 * margin + F64(columns) * cell_width

// Marks that don't fit are moved this far, to clear the edge of the clay.
const spill = Point { x: 16.0, y: 34.0 }

pub data Point { x: F64, y: F64 }

// A definition begins with a head, which is the sign that it defines.
pub type Part = head | definition | word

// One mark, and the letters that it stands for.
pub data Cell { part: Part, span: Span, mark: Mark }

// This stays the same as the lesson is rewritten, so that a mark can be seen to move.
pub fn Cell.id(self) -> Text { "{@part.name} {@span.text} {@span.from} {@span.to}" }

// Whether it's the first mark of a word, or the head of a definition.
pub fn Cell.starts_line(self) -> Bool { @part != :definition and @span.from == 0 }

// What a reader sees of a cell.
spec data Imprint { part: Part, mark: Mark, has_divider: Bool }

spec fn imprints(cells: [Cell]) -> [Imprint] {
  cells.map(cell => Imprint { part: cell.part, mark: cell.mark, has_divider: cell.starts_line() })
}

// A word has a divider before its first mark. In a definition, the head has it.
spec fn written(part: Part, marks: [Mark]) -> [Imprint] {
  range_list(0, marks.size)
    .map(at => Imprint { part, mark: marks[at], has_divider: part != :definition and at == 0 })
}

// The first `count` signs, each followed by the marks that define it.
spec fn written_definitions(definitions: [List<Mark>], count: Int) -> [Imprint] {
  range_list(0, count).flat_map(
    place => [Imprint { part: :head, mark: :sign(place), has_divider: true }]
      + written(:definition, definitions[place])
  )
}

spec fn written_words(spellings: [List<Mark>]) -> [Imprint] {
  spellings.flat_map(marks => written(:word, marks))
}

// The letters that are picked or lit with a cell are the ones that its mark stands for.
spec fn is_faithful(cell: Cell, runs: [Text]) -> Bool {
  cell.span.text.bytes[cell.span.from..cell.span.to] == meaning(cell.mark, runs)
}

pub fn cells_of(tablet: Tablet) -> List<Cell> {
  claim result.size == tablet.space()

  // The cells are the definitions and then the words, mark for mark, in order.
  claim imprints(result)
    == written_definitions(tablet.definitions, tablet.runs.size) + written_words(tablet.spellings)
  claim every cell in result { is_faithful(cell, tablet.runs) }

  var cells = List<Cell>()
  for place, marks in tablet.definitions {
    invariant cells.size == tablet.definitions[..place].sum(done => 1 + done.size)
    invariant imprints(cells) == written_definitions(tablet.definitions, place)
    invariant cells.all(cell => is_faithful(cell, tablet.runs))

    run = tablet.runs[place]
    cells.push(Cell {
      part: :head,
      span: Span { text: run, from: 0, to: run.size },
      mark: :sign(place),
    })

    proof reads_the_same_later(marks, run.bytes, tablet.runs, place)
    cells.append(line_of(:definition, run, marks, tablet.runs))
  }

  for line, marks in tablet.spellings {
    invariant cells.size
      == tablet.definition_space() + tablet.spellings[..line].sum(done => done.size)
    invariant imprints(cells)
      == written_definitions(tablet.definitions, tablet.runs.size)
        + written_words(tablet.spellings[..line])
    invariant cells.all(cell => is_faithful(cell, tablet.runs))

    cells.append(line_of(:word, tablet.words[line], marks, tablet.runs))
  }

  cells
}

pub fn line_of(part: Part, text: Str, marks: [Mark], runs: [Text]) -> List<Cell> {
  spec is_spelling = spells(marks, text.bytes, runs)
  claim result.map(cell => cell.mark) == marks
  claim imprints(result) == written(part, marks)
  claim if is_spelling { result.all(cell => is_faithful(cell, runs)) }

  var cells = List<Cell>(), from = 0
  for at, mark in marks {
    invariant cells.size == at and (from == 0) == (at == 0) and 0 <= from <= text.size
    invariant every done in 0..at {
      cells[done].part == part
        and cells[done].mark == marks[done]
        and (cells[done].span.from == 0) == (done == 0)
    }

    // The marks that are left spell the letters that are left.
    invariant if is_spelling {
      text.bytes[from..] == marks[at..].flat_map(later => meaning(later, runs))
    }

    to = from + if mark is :sign(place) { runs[place].size } else { 1 }
    cells.push(Cell { part, span: Span { text, from, to }, mark })
    from = to
  }

  cells
}

// The top left corner of the cell with this index.
pub fn corner(index: Int, capacity: Int) -> Point {
  x = margin + F64(index % columns) * cell_width
  y = margin + F64(index / columns) * cell_height
  if index < capacity { Point { x, y } } else { Point { x: x + spill.x, y: y + spill.y } }
}

// The index of the cell that a point is in, if it's in one of the first `count`.
pub fn index_at(point: Point, count: Int, capacity: Int) -> Int? {
  for index in 0..count {
    Point { x, y } = corner(index, capacity)
    if x <= point.x < x + cell_width and y <= point.y < y + cell_height { return index }
  }

  none
}

// The height of a drawing that has room for this many marks.
pub fn height(marks: Int) -> F64 {
  margin + F64(marks.ceil_div(columns)) * cell_height + spill.y + 4.0
}
