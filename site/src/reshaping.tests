import test_tabs { BrowserTab, css, open_tab }
import ./play { click_beside_dialog, invent, lift_last_wedge, marks_drawn }

with test_tabs

fn open_reshaping() -> BrowserTab {
  tab = open_tab("/")
  invent(tab, "ING")
  tab.click("Reshape ING")
  tab.click("Smooth it over")
  tab
}

fn press_wedge(tab: BrowserTab, head: Str, tail: Str) {
  tab.press_in(head, "enter")
  tab.press_in(tail, "enter")
}

fn wedges_in_head(tab: BrowserTab) -> Int { tab.count(css(".head .wedge")) }

test "a shape is drawn by drags and taps, and is used all over the tablet" {
  tab = open_reshaping()
  expect tab.is_disabled("Keep this shape")
  tab.drag("Row 1, column 2", "Row 5, column 2")
  for peg in ["Row 3, column 5", "Row 3, column 3", "Row 5, column 5", "Row 5, column 5"] {
    tab.click(peg)
  }

  tab.click("Keep this shape")
  tab.reload()
  expect [2, 3, 4].map(
    child => tab.attribute(css(".head .wedge:nth-child({child})"), "transform") else ""
  )
    == [
      "translate(20 10) rotate(90.0)",
      "translate(50 30) rotate(180.0)",
      "translate(50 50) rotate(0.0)",
    ]
  expect tab.count(css(".cell .wedge")) == 9 * 3 and marks_drawn(tab) == 94
}

test "a new shape can be canceled, or kept and then undone" {
  tab = open_reshaping()
  press_wedge(tab, "Row 1, column 1", "Row 2, column 2")
  tab.click("Cancel")
  expect wedges_in_head(tab) == 4
  lift_last_wedge(tab, "ING")
  expect wedges_in_head(tab) == 3
  tab.click("Undo")
  expect wedges_in_head(tab) == 4
}

test "a stray click beside the dialog doesn't lose the drawing, and Escape still cancels it" {
  tab = open_reshaping()
  press_wedge(tab, "Row 1, column 1", "Row 2, column 2")
  click_beside_dialog(tab)
  expect tab.count(css(".pad .wedge")) == 1
  tab.press("escape")
  expect tab.count(css("dialog")) == 0 and wedges_in_head(tab) == 4
}

test "another sign's shape can't be kept" {
  tab = open_reshaping()
  for column in [5, 1, 3] {
    press_wedge(tab, "Row 1, column {column}", "Row 5, column {column}")
  }

  expect tab.is_visible("That shape belongs to another sign.")
    and tab.is_disabled("Keep this shape")
}

test "a shape has eight wedges at most, and none twice" {
  tab = open_reshaping()
  for _ in 0..2 { press_wedge(tab, "Row 5, column 5", "Row 5, column 1") }
  expect tab.is_visible("1 of 8 wedges")
  for peg in 0..9 {
    press_wedge(tab, "Row 5, column 5", "Row {peg / 3 + 1}, column {peg % 3 + 1}")
  }

  expect tab.is_visible("8 of 8 wedges")
}

test "smoothing the clay also forgets a wedge that was only begun" {
  tab = open_reshaping()
  press_wedge(tab, "Row 1, column 1", "Row 2, column 2")
  tab.press_in("Row 4, column 4", "enter")
  expect tab.count(css(".pending")) == 1
  tab.click("Smooth it over")
  expect tab.count(css(".pad .wedge")) == 0
}
