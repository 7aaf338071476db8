import test_tabs { BrowserTab, css, open_tab }
import ./play { open_screen, runs_listed }

with test_tabs

fn draft_of(tab: BrowserTab) -> Text { tab.value("Invent a sign for") }

fn word(text: Str) -> Text { css("[data-word={text}]") }

// How far the middle of a letter is from the start of its word.
fn offset(tab: BrowserTab, text: Str, index: Int) -> F64 {
  tab.bounding_box(word(text)).width * (F64(index) + 0.5) / F64(text.size)
}

fn point_at_letter(tab: BrowserTab, text: Str, index: Int) {
  tab.point_at(word(text), offset(tab, text, index), 10.0)
}

fn click_letter(tab: BrowserTab, text: Str, index: Int) {
  point_at_letter(tab, text, index)
  tab.pointer_down()
  tab.pointer_up()
}

fn cell(number: Int) -> Text { css(".cell:nth-child({number})") }

test "a drag picks a run in either direction, and Enter gives it a sign" {
  tab = open_tab("/")
  point_at_letter(tab, "SPRING", 3)
  tab.pointer_down()
  point_at_letter(tab, "SPRING", 1)
  expect draft_of(tab) == "PRI"
  point_at_letter(tab, "SPRING", 8)
  tab.pointer_up()
  point_at_letter(tab, "SPRING", 0)
  expect draft_of(tab) == "ING"
  tab.press("enter")
  expect runs_listed(tab) == ["ING"]
}

test "a click on each end picks a run, and a click in another word starts again" {
  tab = open_tab("/")
  click_letter(tab, "NIGHT", 0)
  expect tab.texts(css(".lesson .lit")) == ["N"]
  click_letter(tab, "GROUND", 2)
  click_letter(tab, "GROUND", 5)
  expect draft_of(tab) == "OUND"
  click_letter(tab, "GROUND", 0)
  expect draft_of(tab) == "G"
  tab.press("escape")
  expect draft_of(tab) == "" and tab.count(css(".lit")) == 0
}

test "a drag starts afresh, even in a word where a letter was clicked" {
  tab = open_tab("/")
  click_letter(tab, "NIGHT", 0)
  point_at_letter(tab, "NIGHT", 1)
  tab.pointer_down()
  point_at_letter(tab, "NIGHT", 4)
  tab.pointer_up()
  expect draft_of(tab) == "IGHT"
}

test "a drag on the tablet takes in whole signs, and stays in its word" {
  tab = open_screen("/", is_still: true)
  play.invent(tab, "IGHT")

  // After the definition's five marks come N·IGHT, L·IGHT and B·R·IGHT.
  tab.drag(cell(11), cell(12))
  expect draft_of(tab) == "RIGHT"
  tab.drag(cell(8), cell(6))
  expect draft_of(tab) == "L"
}

test "the letters of a definition can be picked, and its head picks them all" {
  tab = open_screen("/", is_still: true)
  play.invent(tab, "IGHT")
  tab.drag(cell(3), cell(5))
  expect draft_of(tab) == "GHT" and play.forecast(tab) == ["0", "+2", "It would waste 2 marks."]
  tab.type("Invent a sign for", "")
  tab.click(cell(1))
  expect play.forecast(tab) == ["IGHT already has a sign."]
}

// A test can't hold that button down. But a drag begins with a press, and this one begins nothing.
test "the right mouse button picks nothing, in the word list or on the tablet" {
  tab = open_screen("/", is_still: true)
  tab.right_click(word("NIGHT"))
  point_at_letter(tab, "NIGHT", 4)
  tab.right_click(cell(1))
  tab.hover(cell(5))
  expect draft_of(tab) == "" and tab.count(css(".lit")) == 0
}

test "a touch that's interrupted leaves the letters as they were" {
  tab = open_screen("/", is_touch: true)
  tab.type("Invent a sign for", "ING")
  tab.finger_down(word("NIGHT"), offset(tab, "NIGHT", 1), 10.0)
  tab.finger_move(word("NIGHT"), offset(tab, "NIGHT", 4), 10.0)
  expect draft_of(tab) == "IGHT"
  tab.cancel_touch()
  expect draft_of(tab) == "ING"
}

fn tap_letter(tab: BrowserTab, text: Str, index: Int) {
  tab.finger_down(word(text), offset(tab, text, index), 10.0)
  tab.finger_up()
}

test "scrolling between the two taps doesn't forget the first" {
  tab = open_screen("/", is_touch: true)
  tap_letter(tab, "NIGHT", 1)
  tab.finger_down(word("MIGHT"), offset(tab, "MIGHT", 1), 10.0)
  tab.cancel_touch()
  tap_letter(tab, "NIGHT", 4)
  expect draft_of(tab) == "IGHT"
}

test "a scroll or a pinch changes nothing, whatever had been picked" {
  set_time_limit(120s)
  tab = open_screen("/", is_touch: true)
  taps = each(0, 1, 2)
  tab.type("Invent a sign for", "OUND")
  for index in 0..taps { tap_letter(tab, "SPRING", 2 + index) }
  (picked, lit) = (draft_of(tab), tab.texts(css(".lesson .lit")))

  touched = each("SPRING", "MIGHT")
  for finger in 1..=each(1, 2) {
    tab.finger_down(word(touched), offset(tab, touched, 4 * (finger - 1)), 10.0, finger: finger)
  }

  tab.cancel_touch()
  expect draft_of(tab) == picked and tab.texts(css(".lesson .lit")) == lit
  tap_letter(tab, "SPRING", 5)
  expect draft_of(tab) == if taps == 1 { "RING" } else { "G" }
}

test "the run is lit wherever it occurs, and so is a sign that's pointed at" {
  tab = open_tab("/")
  play.invent(tab, "OUND")
  tab.type("Invent a sign for", "rig")
  expect tab.texts(css(".lesson .lit")).join("") == "RIGRIG" and tab.count(css(".glow.lit")) == 6
  tab.hover("Flatten OUND")
  expect tab.texts(css(".lesson .lit")).join("") == "OUND".repeat(4)
  tab.click("Flatten OUND")
  expect tab.texts(css(".lesson .lit")).join("") == "RIGRIG"
}

test "a sign that was flattened under the pointer isn't lit when it comes back" {
  tab = open_tab("/")
  play.invent(tab, "OUND")
  tab.hover("Flatten OUND")
  tab.click("Flatten OUND")
  tab.click("Undo")
  tab.type("Invent a sign for", "rig")
  expect tab.texts(css(".lesson .lit")).join("") == "RIGRIG"
}
