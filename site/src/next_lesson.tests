import json
import test_tabs { css, open_tab }
import ./lessons { curriculum }
import ./play { earn_seal, invent, marks_drawn, open_screen, title }
import ./samples { middling_but }

with test_tabs

test "every lesson can be played to its gold seal, and the last leads to the tablet house" {
  set_time_limit(120s)
  tab = open_tab("/")
  for lesson in curriculum {
    invent(tab, lesson.answer.reversed().join(" "))
    tab.click("Hand it in")
    expect tab.texts(css(".read")) == lesson.words
    if lesson.id != "7" { tab.click(css("dialog a", text: "Next lesson")) }
  }

  expect tab.count(css(".shelf .seal.gold")) == 7
  tab.click("Back to the tablet")
  tab.click("Next lesson")
  expect tab.texts(css("dialog h2")) == ["The tablet house"]
}

test "Next lesson goes round to the last exercise that has no seal, and then is gone" {
  tab = open_tab("/")
  tab.store(:local, "satchel", json.encode(middling_but([7, 60])))
  earn_seal(tab, "middling-60")
  tab.click(css("dialog a", text: "Next lesson"))
  expect title(tab) == "Middling 7" and tab.count(css("dialog")) == 0
  earn_seal(tab, "middling-7")
  expect tab.count(css("a, button", text: "Next lesson")) == 0
}

test "a lesson that stands in for a wrong address leads on as it usually does" {
  (address, place) = each(("/?exercise=hard-0", 0), ("/?lesson=3&words=cat,bat", 2))
  tab = open_tab(address)
  tab.press("escape")
  invent(tab, curriculum[place].answer.join(" "))
  tab.click("Hand it in")
  tab.click(css("dialog a", text: "Next lesson"))
  expect tab.address() == "/?lesson={place + 2}"
}

test "the house that lesson 7 leads to stays open, even if another tab flattens its signs" {
  (tab, other) = (open_tab("/?lesson=7"), open_tab("/?lesson=7"))
  invent(tab, curriculum[6].answer.join(" "))
  tab.click("Hand it in")
  tab.click(css("dialog button", text: "Next lesson"))
  other.click("Flatten all")
  expect marks_drawn(tab) == 134 and tab.texts(css("dialog h2")) == ["The tablet house"]
}

test "under lesson 7's tablet, it's as large a button as Hand it in" {
  set_time_limit(120s)
  tab = open_screen("/?lesson=7", is_still: true)
  invent(tab, curriculum[6].answer.join(" "))
  height = tab.bounding_box("Hand it in").height
  tab.click("Hand it in")
  tab.click("Back to the tablet")
  expect tab.bounding_box("Next lesson").height == height
}
