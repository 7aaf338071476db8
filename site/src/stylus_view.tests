import test_tabs { css, open_tab }
import ./play { forecast, invent, marks_drawn }

with test_tabs

test "a sign saves what its forecast says" {
  tab = open_tab("/")
  tab.type("Invent a sign for", " ight ")
  expect forecast(tab) == ["−24", "+5", "It would save 19 marks."]
  expect marks_drawn(tab) == 106
  tab.press("enter")
  expect marks_drawn(tab) == 87 and tab.value("Invent a sign for") == ""
  expect tab.count(css(".word [data-run=IGHT]")) == 8
  expect tab.texts(css(".definition")) == ["I", "G", "H", "T"]
}

test "a sign that's invented later shortens the definitions that it fits in" {
  tab = open_tab("/")
  invent(tab, "RING")
  tab.type("Invent a sign for", "ING")
  expect forecast(tab) == ["−8", "+2", "It would save 6 marks."]
  tab.click("Invent")
  expect tab.count(css(".definition [data-run=ING]")) == 1
}

test "a poor sign is allowed, after a warning" {
  tab = open_tab("/")
  tab.type("Invent a sign for", "SOUND")
  expect forecast(tab) == ["−4", "+6", "It would waste 2 marks."]
  tab.type("Invent a sign for", "BRI")
  expect forecast(tab) == ["−4", "+4", "It would only break even."]
  tab.type("Invent a sign for", "ZZ")
  expect forecast(tab) == ["0", "+3", "No word has those letters. It would waste 3 marks."]
  tab.click("Invent")
  expect marks_drawn(tab) == 109
}

test "letters that can't have a sign are refused, with the reason" {
  tab = open_tab("/")
  invent(tab, "ING")
  for (letters, reason) in [
    ("g", "A sign stands for two letters or more. Tap the last one, or keep typing."),
    ("ing", "ING already has a sign."),
    ("i g", "Use only the letters A to Z."),
    ("été", "Use only the letters A to Z."),
    ("abcdefghijklmno", "A sign stands for 14 letters at most."),
  ] {
    tab.type("Invent a sign for", letters)
    tab.press("enter")
    expect forecast(tab) == [reason] and tab.is_disabled("Invent") and marks_drawn(tab) == 94
  }
}

test "a thirteenth sign is refused until another has been flattened" {
  tab = open_tab("/")
  invent(tab, "AA BB CC DD EE FF GG HH II JJ KK LL")
  tab.type("Invent a sign for", "ING")
  expect forecast(tab) == ["12 signs are all that you can remember. Flatten one first."]
  tab.click("Flatten AA")
  expect forecast(tab) == ["−16", "+4", "It would save 12 marks."]
}

test "letters that are pasted with any kind of space around them can have a sign" {
  tab = open_tab("/")
  tab.paste("Invent a sign for", "\u{3000}ight\u{a0}")
  expect forecast(tab) == ["−24", "+5", "It would save 19 marks."]
}

test "Undo and Redo leave the letters in the box, and their forecast follows" {
  tab = open_tab("/")
  invent(tab, "ING")
  tab.type("Invent a sign for", "RING")
  with_ing = forecast(tab)
  expect with_ing == ["−4", "+3", "It would save 1 mark."]
  tab.click("Undo")
  expect marks_drawn(tab) == 106 and tab.value("Invent a sign for") == "RING"
  expect forecast(tab) == ["−12", "+5", "It would save 7 marks."]
  tab.click("Redo")
  expect forecast(tab) == with_ing
}
