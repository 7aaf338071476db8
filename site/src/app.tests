import test_tabs { css, open_tab }

with test_tabs

test "the first lesson starts in plain letters, and spills off the clay" {
  tab = open_tab("/")
  expect tab.texts(css(".cell")).join("").starts_with("NIGHTLIGHTBRIGHT")
  expect tab.count(css(".cell")) == 106 and tab.count(css(".divider")) == 20
  expect tab.texts(css(".spilled")).join("") == "INGSTRINGWINGROUNDSOUNDGROUNDHOUND"
}

test "the help's example shows a sign paying for itself" {
  tab = open_tab("/")
  tab.click("How to play")
  expect tab.texts(css(".example small")) == ["18 marks", "14 marks"]
  tab.click("To work")
  expect tab.count(css("dialog")) == 0
}
