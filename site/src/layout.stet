// Where each mark goes. Marks run on from row to row with no gaps, so the lesson fits exactly when
// none of them is drawn off the clay.
import ./marks { Mark }
import ./tablet { Tablet }

pub const columns = 12
pub const cell_width = 44.0
pub const cell_height = 50.0
pub const margin = 30.0
pub const width = 2.0 * margin + F64(columns) * cell_width

// Marks that don't fit are moved this far, to clear the edge of the clay.
const spill = Point { x: 16.0, y: 34.0 }

pub data Point { x: F64, y: F64 }

// A definition begins with a head, which is the sign that it defines.
pub type Part = head | definition | word

// One mark, which stands for the letters `from..to` of the word or the run in `text`.
pub data Cell { part: Part, text: Text, from: Int, to: Int, mark: Mark }

// This stays the same as the lesson is rewritten, so that a mark can be seen to move.
pub fn Cell.id(self) -> Text { "{@part.name} {@text} {@from} {@to}" }

pub fn Cell.ends_line(self) -> Bool { @part != :head and @to == @text.size }

pub fn cells_of(tablet: Tablet) -> List<Cell> {
  claim result.size == tablet.space()

  var cells = List<Cell>()
  for place, marks in tablet.definitions {
    invariant cells.size == tablet.definitions[..place].sum(done => 1 + done.size)

    run = tablet.runs[place]
    cells.push(Cell { part: :head, text: run, from: 0, to: run.size, mark: :sign(place) })
    cells.append(line_of(:definition, run, marks, tablet.runs))
  }

  for line, marks in tablet.words {
    invariant cells.size == tablet.definition_space() + tablet.words[..line].sum(done => done.size)

    cells.append(line_of(:word, tablet.lesson[line], marks, tablet.runs))
  }

  cells
}

pub fn line_of(part: Part, text: Str, marks: [Mark], runs: [Text]) -> List<Cell> {
  claim result.map(cell => cell.mark) == marks

  var cells = List<Cell>(), from = 0
  for mark in marks {
    to = from + if mark is :sign(place) { runs[place].size } else { 1 }
    cells.push(Cell { part, text, from, to, mark })
    from = to
  }

  cells
}

// The top left corner of the cell with this index.
pub fn corner(index: Int, capacity: Int) -> Point {
  x = margin + F64(index % columns) * cell_width
  y = margin + F64(index / columns) * cell_height
  if index < capacity { Point { x, y } } else { Point { x: x + spill.x, y: y + spill.y } }
}

// The height of a drawing that has room for this many marks.
pub fn height(marks: Int) -> F64 {
  margin + F64(marks.ceil_div(columns)) * cell_height + spill.y + 4.0
}
