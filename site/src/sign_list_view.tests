import test_tabs { css, open_tab }
import ./play { invent, lift_last_wedge, marks_drawn, open_screen, runs_listed }
import ./reader { expand, shapes_in, read_each, read_tablet }

with test_tabs

test "each sign shows what flattening it would cost, which changes as others are invented" {
  tab = open_tab("/")
  invent(tab, "GHT")
  expect tab.texts(css(".worth")) == ["saves 12"]
  invent(tab, "IGHT BRI")
  expect runs_listed(tab) == ["GHT", "BRI", "IGHT"]

  // BRIGHT is now BRI·GHT, which is the only use that a word has for GHT.
  expect tab.texts(css(".worth")) == ["wastes 1", "wastes 1", "saves 4"]
}

test "flattening a sign rewrites the definitions that used it" {
  tab = open_tab("/")
  invent(tab, "GHT IGHT")
  expect marks_drawn(tab) == 89 and tab.name_of(css(".spelled .glyph")) == "the sign for GHT"
  tab.click("Flatten GHT")
  expect marks_drawn(tab) == 87 and tab.count(css(".spelled")) == 0
  expect tab.texts(css(".definition")) == ["I", "G", "H", "T"]
}

test "a double click flattens one sign" {
  tab = open_tab("/")
  invent(tab, "ING OUND IGHT")
  tab.double_click("Flatten ING")
  expect runs_listed(tab) == ["OUND", "IGHT"]
}

test "the list and the forecast draw each sign with the wedges that it has on the tablet" {
  tab = open_screen("/", is_still: true)
  invent(tab, "BRING ING OUND")
  lift_last_wedge(tab, "ING")
  tab.type("Invent a sign for", "RING")
  promised = shapes_in(tab, ".entry")
  tab.click("Invent")
  signs = read_tablet(tab).signs
  expect expand(promised, signs) == "RING"
  expect runs_listed(tab) == ["ING", "OUND", "RING", "BRING"]
  expect read_each(tab, ".reshape", signs) == runs_listed(tab)
  expect read_each(tab, ".spelled", signs) == ["RING", "BRING"]
}
