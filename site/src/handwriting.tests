// A shape that's kept is remembered for its letters, wherever they're next invented.
import math
import test_tabs { BrowserTab, css, open_tab }
import ./play { invent, marks_drawn, open_still_tab, runs_listed }
import ./reader { read_each, read_tablet, shapes_in }
import ./samples { hook, post, roof }
import ./shapes { Peg, Shape, Wedge, stock }

with test_tabs

// This leaves the dialog open.
pub fn draw(tab: BrowserTab, run: Str, shape: Shape) {
  tab.click("Reshape {run}")
  tab.click("Smooth it over")
  for peg in shape.flat_map(one => [one.head, one.tail]) {
    tab.press_in("Row {peg.y + 1}, column {peg.x + 1}", "enter")
  }
}

pub fn keep(tab: BrowserTab, run: Str, shape: Shape) {
  draw(tab, run, shape)
  tab.click("Keep this shape")
}

// The wedges of the one sign in `area`, worked out from each one's place, angle and length. Unlike
// the reader, this needs no layout.
fn shape_in(tab: BrowserTab, area: Str) -> Shape {
  expect tab.count(css("{area} .dab")) == 1
  List.filled_by(tab.count(css("{area} .wedge")), order => {
    drawn = "{area} .wedge:nth-child({order + 2})"
    [x, y, degrees] = numbers_in(tab, drawn, "transform") else panic("a wedge has no place")
    outline = numbers_in(tab, "{drawn} > :not(.facet)", "d")
    is_hook = outline[0] == -7.0
    length = if is_hook { 0.0 } else { outline[6] - 4.0 }
    angle = degrees * math.tau / 360.0
    Wedge { head: peg_at(x, y), tail: peg_at(x + length * angle.cos(), y + length * angle.sin()) }
  })
}

fn numbers_in(tab: BrowserTab, selector: Str, attribute: Str) -> List<F64> {
  text = tab.attribute(css(selector), attribute) else panic("{selector} has no {attribute}")
  spaced = text.bytes.map(c => if c is '0'..='9' | '.' | '-' { c } else { ' ' }).utf8_lossy()
  spaced.words().list().map(number => number.to_float() else panic("not a number"))
}

fn peg_at(x: F64, y: F64) -> Peg { Peg { x: step_at(x), y: step_at(y) } }

fn step_at(place: F64) -> Int {
  (place / 10.0 - 1.0).round().to_int() else panic("not a place")
}

pub fn listed(tab: BrowserTab, run: Str) -> Shape { shape_in(tab, "[aria-label='Reshape {run}']") }

// The picture beside Invent, once these letters have been typed.
pub fn offered(tab: BrowserTab, letters: Str) -> Shape {
  tab.type("Invent a sign for", letters)
  shape_in(tab, ".entry")
}

// Keeps the post for IGHT in lesson 1, and then invents IGHT in Easy 2.
fn carry_post_to_easy_2(tab: BrowserTab) {
  invent(tab, "IGHT")
  expect marks_drawn(tab) == 87
  keep(tab, "IGHT", post)
  tab.visit("/?exercise=easy-2")
  expect offered(tab, "IGHT") == post
  tab.click("Invent")
  expect marks_drawn(tab) == 106
}

test "a sign starts with the drawing that was kept in another lesson, and one Undo takes it back" {
  set_time_limit(120s)
  tab = open_still_tab("/")
  carry_post_to_easy_2(tab)
  expect listed(tab, "IGHT") == post
  expect shapes_in(tab, ".marks") == List.filled(14, reader.Ink.sign("2024"))
  tab.click("Undo")
  expect runs_listed(tab).is_empty() and marks_drawn(tab) == 140
  tab.click("Redo")
  expect listed(tab, "IGHT") == post
  tab.reload()
  expect listed(tab, "IGHT") == post
}

test "a tab that was already open uses the drawing, for exactly those letters" {
  set_time_limit(120s)
  second = open_still_tab("/?exercise=easy-3")
  carry_post_to_easy_2(open_tab("/"))
  invent(second, "SUN IGHT LIGHT")
  expect marks_drawn(second) == 101
  expect ["SUN", "IGHT", "LIGHT"].map(run => listed(second, run)) == [stock[0], post, stock[2]]
  expect second.name_of(css(".recut .pigment-1")) == "the sign for IGHT"
  expect shape_in(second, ".spelled") == post
  expect read_each(second, ".spelled", read_tablet(second).signs) == ["LIGHT"]
}

test "a later drawing replaces the earlier, but not in signs that exist or that Undo brings back" {
  set_time_limit(120s)
  tab = open_tab("/")
  carry_post_to_easy_2(tab)
  keep(tab, "IGHT", roof)
  tab.visit("/")
  expect listed(tab, "IGHT") == post
  tab.click("Flatten IGHT")
  invent(tab, "IGHT")
  expect listed(tab, "IGHT") == roof and marks_drawn(tab) == 87
  for _ in 0..2 { tab.click("Undo") }
  expect listed(tab, "IGHT") == post
  tab.visit("/?exercise=easy-3")
  invent(tab, "IGHT")
  expect listed(tab, "IGHT") == roof
}

test "Cancel remembers nothing, and neither Undo nor flattening forgets" {
  set_time_limit(120s)
  tab = open_tab("/")
  invent(tab, "ING")
  draw(tab, "ING", hook)
  tab.click("Cancel")
  tab.visit("/?exercise=easy-8")
  invent(tab, "ING")
  expect listed(tab, "ING") == stock[0] and marks_drawn(tab) == 108
  tab.click("Flatten ING")
  tab.visit("/")
  keep(tab, "ING", hook)
  tab.click("Undo")
  expect listed(tab, "ING") == stock[0]
  tab.click("Flatten all")
  tab.reload()
  tab.visit("/?exercise=easy-8")
  invent(tab, "ING")
  expect listed(tab, "ING") == hook and marks_drawn(tab) == 108
}

fn is_forgetting_offered(tab: BrowserTab, run: Str) -> Bool {
  tab.click("Reshape {run}")
  is_offered = tab.is_visible("Forget my drawing")
  tab.click("Cancel")
  is_offered
}

test "forgetting a drawing closes the dialog, and changes no sign" {
  set_time_limit(120s)
  tab = open_tab("/")
  carry_post_to_easy_2(tab)
  tab.click("Reshape IGHT")
  tab.click("Forget my drawing")
  expect tab.count(css("dialog")) == 0 and listed(tab, "IGHT") == post
  expect not is_forgetting_offered(tab, "IGHT")
  tab.visit("/")
  expect listed(tab, "IGHT") == post and not is_forgetting_offered(tab, "IGHT")
  tab.reload()
  tab.visit("/?exercise=easy-3")
  invent(tab, "IGHT")
  expect listed(tab, "IGHT") == stock[0]
}

test "forgetting goes by the letters and not the sign's shape, and Undo doesn't take it back" {
  set_time_limit(120s)
  tab = open_tab("/")
  invent(tab, "ING IGHT OUND")
  keep(tab, "IGHT", post)
  keep(tab, "ING", hook)
  tab.click("Undo")
  expect ["ING", "IGHT", "OUND"].map(run => is_forgetting_offered(tab, run)) == [true, true, false]
  draw(tab, "ING", roof)
  tab.click("Forget my drawing")
  expect listed(tab, "ING") == stock[0]
  tab.click("Redo")
  expect listed(tab, "ING") == hook
  tab.click("Undo")
  expect ["ING", "IGHT"].map(run => is_forgetting_offered(tab, run)) == [false, true]
}

// The last version wrote this.
const earlier_save = `{"work":{"1":{"list":{"signs":[{"run":"IGHT","pigment":0,"own_shape":`
  + `[{"head":{"x":2,"y":0},"tail":{"x":2,"y":4}}]}]}}},"latest_homework":"","earlier_homework":[]}`

test "a shape from an earlier version stays, and is remembered once it's kept again" {
  set_time_limit(120s)
  (tab, easy) = (open_tab("/"), open_tab("/?exercise=easy-2"))
  tab.store(:local, "satchel", earlier_save)
  for opened in [tab, easy] { opened.reload() }
  expect listed(tab, "IGHT") == post and offered(easy, "IGHT") == stock[0]
  tab.click("Reshape IGHT")
  tab.click("Keep this shape")
  expect offered(easy, "IGHT") == post
}
