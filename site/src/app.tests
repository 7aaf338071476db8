import test_tabs { css, open_tab }
import ./play { forecast, invent, marks_drawn }

with test_tabs

test "the first lesson starts in plain letters, and spills off the clay" {
  tab = open_tab("/")
  expect tab.texts(css(".cell")).join("").starts_with("NIGHTLIGHTBRIGHT")
  expect tab.count(css(".cell")) == 106 and tab.count(css(".divider")) == 20
  expect tab.texts(css(".spilled")).join("") == "INGSTRINGWINGROUNDSOUNDGROUNDHOUND"
}

test "the example in README.md plays as it's shown" {
  tab = open_tab("/")
  expect tab.texts(css(".count")) == ["106 marks, and room for 72. 34 too many"]
  for (run, in_words, in_definitions, marks) in [
    ("IGHT", "−24", "+5", 87),
    ("ING", "−16", "+4", 75),
    ("OUND", "−12", "+5", 68),
    ("RING", "−4", "+3", 67),
  ] {
    tab.type("Invent a sign for", run)
    expect forecast(tab)[..2] == [in_words, in_definitions]
    tab.press("enter")
    expect marks_drawn(tab) == marks
  }

  tab.click("Hand it in")
  expect tab.count(css(".judgment .seal.gold")) == 1
}

test "random play breaks nothing" {
  set_time_limit(120s)
  tab = open_tab("/")
  invent(tab, "ING RING IGHT OUND")
  tab.run_random_steps(150)
}
