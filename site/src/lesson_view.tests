import test_tabs { css, open_tab }
import ./play { invent }

with test_tabs

test "the lesson is shaded as the tablet is written" {
  tab = open_tab("/")
  invent(tab, "ING RING")
  expect tab.texts(css(".taken")) == ["ING", "RING", "RING", "RING", "ING", "ING", "RING", "ING"]
}
