import test_tabs { css, open_tab }

with test_tabs

test "the help's example shows a sign paying for itself" {
  tab = open_tab("/")
  tab.click("How to play")
  expect tab.texts(css(".example small")) == ["18 marks", "14 marks"]
  tab.click("To work")
  expect tab.count(css("dialog")) == 0
}
