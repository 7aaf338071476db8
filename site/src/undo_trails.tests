// What Undo and Redo take back. Their keys are in undo_keys.tests, and where their buttons lie is
// in undo_buttons.tests.
import test_tabs { css, open_tab }
import ./play { invent, marks_drawn, runs_listed }

with test_tabs

test "inventing and flattening can be undone and redone" {
  tab = open_tab("/")
  expect tab.is_disabled("Undo") and tab.is_disabled("Flatten all")
  invent(tab, "ING IGHT")
  tab.click("Flatten all")
  expect marks_drawn(tab) == 106
  tab.click("Undo")
  expect runs_listed(tab) == ["ING", "IGHT"]
  tab.press("ctrl+z")
  expect runs_listed(tab) == ["ING"]
  tab.press("ctrl+shift+z")
  expect runs_listed(tab) == ["ING", "IGHT"]
  tab.click("Flatten ING")
  expect tab.is_disabled("Redo")
}

test "each lesson keeps its own signs and its own steps to undo" {
  tab = open_tab("/")
  invent(tab, "ING")
  tab.type("Invent a sign for", "IGHT")
  tab.click("Lesson 2: The counting house")
  expect marks_drawn(tab) == 134 and tab.value("Invent a sign for") == ""
  expect tab.is_disabled("Undo") and tab.texts(css("[aria-current]")) == ["2"]
  invent(tab, "ABLE")
  tab.back()
  expect runs_listed(tab) == ["ING"]
  tab.click("Undo")
  expect marks_drawn(tab) == 106
  tab.forward()
  tab.reload()
  expect runs_listed(tab) == ["ABLE"]
}
