// Reads the page as a player must, from where its ink lies. The reader knows nothing of the order
// of the page's elements, their labels or their pigments, and tells signs apart by their wedges.
import test_tabs { BoundingBox, BrowserTab, css }

// Each wedge is four digits, as in `shapes.stock`. They're sorted, with spaces between them.
pub type Ink = letter(Text) | sign(wedges: Text)

data Seen { ink: Ink, box: BoundingBox }

// `signs` has the letters that each shape was found to stand for. `spilled` counts the marks that
// don't stand on one of the clay's ruled lines.
pub data Clay { signs: Map<Text, Text>, words: List<Text>, marks: Int, spilled: Int }

// A word or a definition, from one divider to the next.
data Line { strokes: Int, marks: List<Ink> = [], is_definition: Bool = false }

// Learns each sign from its definition, and then expands the words.
pub fn read_tablet(tab: BrowserTab) -> Clay {
  seen = in_reading_order(letters_in(tab, ".marks text") + signs_in(tab, ".marks"))
  var signs = Map<Text, Text>(), words = List<Text>()
  for line in lines_of(tab, seen) {
    // The only double stroke is the one between the last definition and the first word.
    is_first_word = not line.is_definition and words.is_empty()
    expect line.strokes == if is_first_word and not signs.is_empty() { 2 } else { 1 }
    if not line.is_definition {
      words.push(expand(line.marks, signs))
      continue
    }

    :sign(wedges) = line.marks[0] else panic("a definition doesn't begin with a sign")
    expect words.is_empty()       // The definitions are at the top.
    expect not signs.has(wedges)  // No shape is defined twice.
    signs[wedges] = expand(line.marks[1..], signs)
  }

  rulings = rulings_of(tab)
  spilled = seen.count(mark => not rulings.any(ruling => stands_on(mark.box, ruling)))
  Clay { signs, words, marks: seen.size, spilled }
}

// What the marks in each match of `area` say, to someone who has learned these signs.
pub fn read_each(tab: BrowserTab, area: Str, signs: Map<Text, Text>) -> List<Text> {
  seen = letters_in(tab, "{area} > span") + signs_in(tab, area)
  boxes(tab, area).map(box => {
    inside = seen.filter(mark => is_inside(mark.box, box)).sorted_by(mark => nearest(mark.box.x))
    expand(inside.map(mark => mark.ink), signs)
  })
}

pub fn shapes_in(tab: BrowserTab, area: Str) -> List<Ink> {
  signs_in(tab, area).map(sign => sign.ink)
}

pub fn expand(marks: [Ink], signs: Map<Text, Text>) -> Text {
  var letters = ""
  for mark in marks {
    match mark {
      :letter(letter) => letters.add(letter)
      :sign(wedges) => letters.add(signs.get(wedges) else panic("{wedges} hasn't been defined"))
    }
  }

  letters
}

fn letters_in(tab: BrowserTab, selector: Str) -> List<Seen> {
  (letters, places) = (tab.texts(css(selector)), boxes(tab, selector))
  expect letters.size == places.size
  List.filled_by(letters.size, i => Seen { ink: :letter(letters[i]), box: places[i] })
}

// A wedge's lit facet is at its head, and its middle is halfway from there to its tail.
fn signs_in(tab: BrowserTab, area: Str) -> List<Seen> {
  (wedges, facets) = (boxes(tab, "{area} .wedge"), boxes(tab, "{area} .facet"))
  expect wedges.size == facets.size
  var found = List<Seen>()
  for dab in boxes(tab, "{area} .dab") {
    var digits = List<Text>()
    for i, wedge in wedges {
      if not is_inside(wedge, dab) { continue }
      (head_x, head_y) = on_grid(facets[i], dab)
      (middle_x, middle_y) = on_grid(wedge, dab)
      (x, y) = (nearest(head_x), nearest(head_y))
      digits.push("{x}{y}{nearest(2.0 * middle_x - F64(x))}{nearest(2.0 * middle_y - F64(y))}")
    }

    found.push(Seen { ink: :sign(digits.sorted().join(" ")), box: dab })
  }

  found
}

// Row by row, from left to right. No mark may lie on top of another.
fn in_reading_order(marks: [Seen]) -> List<Seen> {
  var ordered = List<Seen>(), row = List<Seen>()
  for mark in marks.sorted_by(mark => nearest(middle(mark.box).1)) {
    if row.first() is some(first) and not is_level(first.box, mark.box) {
      ordered.extend(row.sorted_by(seen => nearest(seen.box.x)))
      row.clear()
    }

    expect marks.count(other => other.box.overlaps(mark.box)) == 1
    row.push(mark)
  }

  ordered + row.sorted_by(seen => nearest(seen.box.x))
}

// A divider begins each line, and in a definition an arrow comes after the first mark.
fn lines_of(tab: BrowserTab, marks: [Seen]) -> List<Line> {
  (dividers, arrows) = (boxes(tab, ".marks .divider"), boxes(tab, ".marks .means"))
  var lines = List<Line>()
  for mark in marks {
    strokes = dividers.count(divider => is_just_before(divider, mark.box))
    if strokes > 0 { lines.push(Line { strokes }) }
    edit line = lines[lines.size - 1]
    if arrows.any(arrow => is_just_before(arrow, mark.box)) {
      expect line.marks.size == 1
      line.is_definition = true
    }

    line.marks.push(mark.ink)
  }

  expect lines.sum(line => line.strokes) == dividers.size
  expect lines.count(line => line.is_definition) == arrows.size
  lines
}

// The ruled lines are one path, with a piece such as "M30 80h528" for each.
fn rulings_of(tab: BrowserTab) -> List<BoundingBox> {
  ruling = css(".ruling:not(.gleam)")
  pieces = (tab.attribute(ruling, "d") else "").replace("h", " ")
    .split('M')
    .list()[1..]
    .map(piece => piece.words().list().map(number => number.to_float() else panic("not a number")))
  drawn = tab.bounding_box(ruling)
  scale = drawn.height / (pieces[pieces.size - 1][1] - pieces[0][1])
  pieces.map(piece => BoundingBox {
    x: drawn.x + (piece[0] - pieces[0][0]) * scale,
    y: drawn.y + (piece[1] - pieces[0][1]) * scale,
    width: piece[2] * scale,
    height: 0.0,
  })
}

fn boxes(tab: BrowserTab, selector: Str) -> List<BoundingBox> {
  if tab.count(css(selector)) == 0 { [] } else { tab.bounding_boxes(css(selector)) }
}

fn middle(box: BoundingBox) -> (F64, F64) { (box.x + box.width / 2.0, box.y + box.height / 2.0) }

fn nearest(number: F64) -> Int {
  number.round().to_int() else panic("not a place on the screen")
}

// Where the middle of a box is among a dab's pegs, which cut it into sixths.
fn on_grid(box: BoundingBox, dab: BoundingBox) -> (F64, F64) {
  (x, y) = middle(box)
  (6.0 * (x - dab.x) / dab.width - 1.0, 6.0 * (y - dab.y) / dab.height - 1.0)
}

fn is_inside(box: BoundingBox, outer: BoundingBox) -> Bool {
  (x, y) = middle(box)
  outer.x < x < outer.x + outer.width and outer.y < y < outer.y + outer.height
}

fn is_level(a: BoundingBox, b: BoundingBox) -> Bool {
  (middle(a).1 - middle(b).1).abs() < b.height / 4.0
}

fn is_just_before(stroke: BoundingBox, mark: BoundingBox) -> Bool {
  is_level(stroke, mark) and 0.0 < middle(mark).0 - middle(stroke).0 < mark.height
}

fn stands_on(mark: BoundingBox, ruling: BoundingBox) -> Bool {
  ruling.x < mark.x
    and mark.x + mark.width < ruling.x + ruling.width
    and 0.0 < ruling.y - (mark.y + mark.height) < mark.height / 2.0
}
