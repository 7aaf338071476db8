import test_tabs { css, open_tab }
import ./play { marks_drawn, runs_listed }

with test_tabs

test "each lesson keeps its own signs and its own history" {
  tab = open_tab("/")
  play.invent(tab, "ING")
  tab.type("Invent a sign for", "IGHT")
  tab.click("Lesson 2: The counting house")
  expect marks_drawn(tab) == 134 and tab.value("Invent a sign for") == ""
  expect tab.is_disabled("Undo") and tab.texts(css("[aria-current]")) == ["2"]
  play.invent(tab, "ABLE")
  tab.back()
  expect runs_listed(tab) == ["ING"]
  tab.click("Undo")
  expect marks_drawn(tab) == 106
  tab.forward()
  tab.reload()
  expect runs_listed(tab) == ["ABLE"]
}

test "an address that names no lesson opens the first" {
  expect marks_drawn(open_tab("/?lesson=99")) == 106
}

test "two tabs share their signs, and neither can undo the other's" {
  (first, second) = (open_tab("/"), open_tab("/"))
  play.invent(first, "ING")
  play.invent(second, "IGHT")
  expect runs_listed(first) == ["ING", "IGHT"] and first.is_disabled("Undo")
}

test "saved signs that break the rules aren't used" {
  tab = open_tab("/")
  one_sign = `{"work":{"1":{"list":{"signs":[{"run":"ING","pigment":0}]}}}}`
  tab.store(:local, "satchel", one_sign)
  expect runs_listed(tab) == ["ING"]
  tab.store(:local, "satchel", one_sign.replace(`}]`, `},{"run":"ING","pigment":1}]`))
  tab.reload()
  expect marks_drawn(tab) == 106
}

test "the game can still be played when nothing can be saved" {
  tab = open_tab("/")
  tab.set_storage_full(true)
  play.invent(tab, "ING IGHT")
  expect runs_listed(tab) == ["ING", "IGHT"]
}
