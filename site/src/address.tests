// What each address opens.
import test_tabs { css, open_tab, role }
import ./play { enter_room, invent, marks_drawn, runs_listed, set_homework, title }
import ./samples { ears }

with test_tabs

test "an address that names no lesson opens the first" {
  expect marks_drawn(open_tab("/?lesson=99")) == 106
}

test "any other exercise address opens lesson 1 as it was, and says so" {
  tab = open_tab("/")
  invent(tab, "ING")
  for id in [
    "hard-0", "hard-101", "tough-3", "", "hard", "hard-", "Hard-12", "hard-012", "hard--1",
    "hard-12x", "2", "hard-0&lesson=3", "hard-0&words=A,B",
  ] {
    tab.visit("/?exercise={id}")
    expect title(tab) == "Night and morning" and runs_listed(tab) == ["ING"]
    expect tab.texts(role(:alert)) == ["There’s no such exercise, so here is lesson 1."]
  }

  tab.click("Lesson 1: Night and morning")
  expect tab.count(role(:alert)) == 0
}

test "a link that was cut short opens the form, to be mended" {
  tab = open_tab("/?words=RING,SING,WI")
  expect tab.value("Your words") == "RING SING WI"
  expect tab.texts(role(:alert)) == ["A lesson has 20 words, and this has 3."]
  tab.click("Cancel")
  expect marks_drawn(tab) == 106
}

test "an exercise comes before any lesson or words in the address" {
  tab = open_tab("/?exercise=hard-12&lesson=3&words=cat,bat")
  expect title(tab) == "Hard 12" and tab.count(css("dialog, [role=alert]")) == 0
  expect tab.texts(css(".count")) == ["122 marks, and room for 88. 34 too many"]

  // The form still starts with the address's words, though it doesn't judge them.
  tab.click("Set your own homework")
  expect tab.value("Your words") == "cat bat" and tab.count(role(:alert)) == 0
}

test "broken homework opens the form, over the address's lesson or else the first" {
  (link, lesson, words, count) = each(
    ("/?lesson=3&words=cat,bat", "Stars and sparks", "cat bat", 2),
    ("/?words=", "Night and morning", "", 0),
  )
  tab = open_tab(link)
  expect title(tab) == lesson and tab.value("Your words") == words
  expect tab.texts(role(:alert)) == ["A lesson has 20 words, and this has {count}."]
}

test "good homework comes before the address's lesson" {
  words = ears.join(",").lower_ascii()
  tab = open_tab("/?lesson=3&words={words}")
  expect tab.texts(css(".count")) == ["92 marks, and room for 58. 34 too many"]
  expect tab.name_of(css(".shelf [aria-current]")) == "Set your own homework"
  expect tab.count(css("[aria-current]")) == 1 and tab.count(css("dialog")) == 0
  tab.click("Set your own homework")
  expect tab.value("Your words") == words.replace(",", " ")
}

test "the shelf, the form and the house spell each address in the same way" {
  tab = open_tab("/")
  set_homework(tab, ears.join(" "))
  link = "/?words={ears.join("%2C")}"
  expect tab.address() == link
  tab.click("Lesson 3: Stars and sparks")
  expect tab.address() == "/?lesson=3"
  enter_room(tab, "Homework")
  tab.click(css(".homework a"))
  expect tab.address() == link
}
