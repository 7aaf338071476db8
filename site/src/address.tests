// What each address opens.
import test_tabs { open_tab, role }
import ./play { invent, marks_drawn, runs_listed, title }

with test_tabs

test "an address that names no lesson opens the first" {
  expect marks_drawn(open_tab("/?lesson=99")) == 106
}

test "any other exercise address opens lesson 1 as it was, and says so" {
  tab = open_tab("/")
  invent(tab, "ING")
  for id in [
    "hard-0", "hard-101", "tough-3", "", "hard", "hard-", "Hard-12", "hard-012", "hard--1",
    "hard-12x", "2", "hard-0&lesson=3", "hard-0&words=A,B",
  ] {
    tab.visit("/?exercise={id}")
    expect title(tab) == "Night and morning" and runs_listed(tab) == ["ING"]
    expect tab.texts(role(:alert)) == ["There’s no such exercise, so here is lesson 1."]
  }

  tab.click("Lesson 1: Night and morning")
  expect tab.count(role(:alert)) == 0
}

test "a link that was cut short opens the form, to be mended" {
  tab = open_tab("/?words=RING,SING,WI")
  expect tab.value("Your words") == "RING SING WI"
  expect tab.texts(role(:alert)) == ["A lesson has 20 words, and this has 3."]
  tab.click("Cancel")
  expect marks_drawn(tab) == 106
}
