import test_tabs { css, open_tab }
import ./play { are_stacked, invent, open_screen }

with test_tabs

test "the first lesson starts in plain letters, and spills off the clay" {
  tab = open_tab("/")
  expect tab.texts(css(".cell")).join("").starts_with("NIGHTLIGHTBRIGHT")
  expect tab.count(css(".cell")) == 106 and tab.count(css(".divider")) == 20
  expect tab.texts(css(".spilled")).join("") == "INGSTRINGWINGROUNDSOUNDGROUNDHOUND"
}

test "the help's example shows a sign paying for itself" {
  tab = open_tab("/")
  tab.click("How to play")
  expect tab.texts(css(".example small")) == ["18 marks", "14 marks"]
  tab.click("To work")
  expect tab.count(css("dialog")) == 0
}

test "the page fits a phone, where the stylus stays in reach" {
  tab = open_screen("/?lesson=5", 360, 740)
  invent(tab, "ING UNDERSTANDING")
  expect not tab.overflows_horizontally(css("html"))
    and not tab.overflows_horizontally(css(".lesson"))
  button = tab.bounding_box("Invent")
  expect button.y + button.height <= 740.0
}

test "on a phone, inventing doesn't scroll the tablet away, and the verdict is in view" {
  tab = open_screen("/", 360, 740)
  top = tab.bounding_box(css(".tablet")).y
  invent(tab, "ING IGHT OUND")
  expect tab.bounding_box(css(".tablet")).y == top
  tab.click("Hand it in")
  verdict = tab.bounding_box(css(".outcome"))
  expect verdict.y + verdict.height <= 740.0
}

test "on a phone, the signs and the hints come between the tablet and the word list" {
  tab = open_screen("/", each(320, 430), 740)
  invent(tab, "ING IGHT")
  expect are_stacked(tab, ".tablet .signs .big-brother .lesson")
  tab.click("Ask an older pupil")
  expect are_stacked(tab, ".tablet .signs .speech .lesson")
}

test "random play breaks nothing" {
  set_time_limit(120s)
  tab = open_tab("/")
  invent(tab, "ING RING IGHT OUND")
  tab.run_random_steps(150)
}
