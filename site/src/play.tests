// The steps and questions that page tests share. Their words and shapes are in samples.tests, and
// reader.tests reads the tablet by where its ink lies.
import math
import test_tabs { BrowserTab, css, open_blank_tab }
import ./samples { exercise }
import ./shapes { Peg, Shape, Wedge }

// Marks don't glide on a still screen, so they can be read as soon as they've been rewritten.
//
// A test can't set the browser's font size. But the page is measured in rems, so it's laid out as
// it is with the usual 16 pixels, on a screen that's smaller in proportion.
pub fn open_screen(
  address: Str,
  width: Int = 1280,
  height: Int = 800,
  font_size: Int = 16,
  is_touch: Bool = false,
  is_still: Bool = false,
) -> BrowserTab {
  tab = open_blank_tab()
  if is_touch { tab.add_touch_screen() }
  tab.resize(width * 16 / font_size, height * 16 / font_size)
  tab.set_reduced_motion(is_still)
  tab.visit(address)
  tab
}

pub fn invent(tab: BrowserTab, runs: Str) {
  for run in runs.words() {
    tab.type("Invent a sign for", run)
    tab.click("Invent")
  }
}

// This leaves the dialog open.
pub fn draw(tab: BrowserTab, run: Str, shape: Shape) {
  tab.click("Reshape {run}")
  tab.click("Smooth it over")
  for peg in shape.flat_map(one => [one.head, one.tail]) {
    tab.press_in("Row {peg.y + 1}, column {peg.x + 1}", "enter")
  }
}

pub fn reshape(tab: BrowserTab, run: Str, shape: Shape) {
  draw(tab, run, shape)
  tab.click("Keep this shape")
}

// The quickest way to give a sign a shape of one's own.
pub fn lift_last_wedge(tab: BrowserTab, run: Str) {
  for label in ["Reshape {run}", "Lift the last wedge", "Keep this shape"] { tab.click(label) }
}

// This leaves the teacher's reading open. A sign for ZZ wastes three marks, which Easy's clay
// holds.
pub fn earn_seal(tab: BrowserTab, id: Str, is_gold: Bool = true) {
  tab.visit("/?exercise={id}")
  invent(tab, exercise(id).answer.join(" "))
  if not is_gold { invent(tab, "ZZ") }
  tab.click("Hand it in")
}

// It opens the form if that's closed, and returns the count of words that the form showed.
pub fn set_homework(tab: BrowserTab, text: Str, is_pasted: Bool = false) -> ignorable Text {
  if not tab.is_visible("Your words") { tab.click("Set your own homework") }
  tab.type("Your words", if is_pasted { "" } else { text })
  if is_pasted { tab.paste("Your words", text) }
  count = tab.texts(css("textarea + p")).join("")
  tab.click("Cut the clay")
  count
}

// It opens the tablet house if that's closed.
pub fn enter_room(tab: BrowserTab, room: Str) {
  if tab.count(css(".house")) == 0 { tab.click("The tablet house") }
  tab.click(css("[role=tab] b", text: room))
}

pub fn click_beside_dialog(tab: BrowserTab) {
  tab.point_at(css("dialog"), -30.0, 10.0)
  tab.pointer_down()
  tab.pointer_up()
}

pub fn title(tab: BrowserTab) -> Text { tab.texts(css("#lesson-title")).join("") }

pub fn marks_drawn(tab: BrowserTab) -> Int { tab.count(css(".cell")) }

pub fn forecast(tab: BrowserTab) -> List<Text> { tab.texts(css(".forecast :is(dd, p)")) }

pub fn runs_listed(tab: BrowserTab) -> List<Text> { tab.texts(css(".meaning b")) }

// Whether each of these parts is drawn wholly above the next.
pub fn are_stacked(tab: BrowserTab, selectors: Str) -> Bool {
  boxes = selectors.words().list().map(selector => tab.bounding_box(css(selector)))
  every below in 1..boxes.size {
    boxes[below - 1].y + boxes[below - 1].height <= boxes[below].y
  }
}

pub fn shape_listed(tab: BrowserTab, run: Str) -> Shape {
  shape_in(tab, "[aria-label='Reshape {run}']")
}

// The picture beside Invent, once these letters have been typed.
pub fn shape_offered(tab: BrowserTab, letters: Str) -> Shape {
  tab.type("Invent a sign for", letters)
  shape_in(tab, ".entry")
}

// The wedges of the one sign in `area`, worked out from each one's place, angle and length. Unlike
// the reader, this needs no layout.
pub fn shape_in(tab: BrowserTab, area: Str) -> Shape {
  expect tab.count(css("{area} .dab")) == 1
  List.filled_by(tab.count(css("{area} .wedge")), order => {
    drawn = "{area} .wedge:nth-child({order + 2})"
    [x, y, degrees] = numbers_in(tab, drawn, "transform") else panic("a wedge has no place")
    outline = numbers_in(tab, "{drawn} > :not(.facet)", "d")
    is_hook = outline[0] == -7.0
    length = if is_hook { 0.0 } else { outline[6] - 4.0 }
    angle = degrees * math.tau / 360.0
    Wedge { head: peg_at(x, y), tail: peg_at(x + length * angle.cos(), y + length * angle.sin()) }
  })
}

fn numbers_in(tab: BrowserTab, selector: Str, attribute: Str) -> List<F64> {
  text = tab.attribute(css(selector), attribute) else panic("{selector} has no {attribute}")
  spaced = text.bytes.map(c => if c is '0'..='9' | '.' | '-' { c } else { ' ' }).utf8_lossy()
  spaced.words().list().map(number => number.to_float() else panic("not a number"))
}

fn peg_at(x: F64, y: F64) -> Peg { Peg { x: step_at(x), y: step_at(y) } }

fn step_at(place: F64) -> Int {
  (place / 10.0 - 1.0).round().to_int() else panic("not a place")
}
