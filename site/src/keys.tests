// The keys for Undo and Redo.
import test_tabs { BrowserTab, css, open_tab }
import ./play { invent, marks_drawn, runs_listed }

with test_tabs

const letters_box = "Invent a sign for"

test "a sign that was just typed can be taken back, and brought back, without leaving the box" {
  tab = open_tab("/")
  for run in ["IGHT", "ING"] {
    tab.type(letters_box, run)
    tab.press("enter")
  }

  expect marks_drawn(tab) == 75
  for (keys, marks) in [("ctrl+z", 87), ("ctrl+z", 106), ("ctrl+shift+z", 87)] {
    tab.press(keys)
    expect marks_drawn(tab) == marks and tab.is_focused(letters_box)
  }

  tab.type(letters_box, "OU")
  tab.press("ctrl+z")
  expect runs_listed(tab) == ["IGHT"] and marks_drawn(tab) == 87
}
