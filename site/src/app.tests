import test_tabs { css, open_tab }
import ./play { invent }

with test_tabs

test "the first lesson starts in plain letters, and spills off the clay" {
  tab = open_tab("/")
  expect tab.texts(css(".cell")).join("").starts_with("NIGHTLIGHTBRIGHT")
  expect tab.count(css(".cell")) == 106 and tab.count(css(".divider")) == 20
  expect tab.texts(css(".spilled")).join("") == "INGSTRINGWINGROUNDSOUNDGROUNDHOUND"
}

test "random play breaks nothing" {
  set_time_limit(120s)
  tab = open_tab("/")
  invent(tab, "ING RING IGHT OUND")
  tab.run_random_steps(150)
}
