// An address that's reached by Back or Forward shows what it shows when it's loaded.
import test_tabs { BrowserTab, css, open_tab, role }
import ./play { invent, marks_drawn, title }

with test_tabs

test "going Back to a broken link opens the form again, and going Forward closes it" {
  tab = open_tab("/?words=cat,bat")
  tab.click("Cancel")
  tab.click("Lesson 2: The counting house")
  tab.back()
  expect tab.texts(role(:alert)) == ["A lesson has 20 words, and this has 2."]
  expect tab.value("Your words") == "cat bat" and title(tab) == "Night and morning"
  tab.forward()
  expect title(tab) == "The counting house" and tab.count(css("dialog, [role=alert]")) == 0
}

// The first three all have lesson 1 on the desk.
const addresses: List<Text> = ["/?words=cat,bat", "/?exercise=hard-0", "/", "/?exercise=easy-1"]

// What can be pressed on lesson 1's page, and leaves something showing.
const openers: List<Text> = [
  "Set your own homework",
  "How to play",
  "The tablet house",
  "Reshape ING",
  "Hand it in",
  "Ask an older pupil",
]

fn expect_as_if_loaded(tab: BrowserTab) {
  loaded = open_tab(tab.address())
  expect tab.screen() == loaded.screen()
  loaded.close()
}

fn open_with_signs(address: Str) -> BrowserTab {
  invent(open_tab("/"), "ING IGHT OUND")
  tab = open_tab(address)
  tab.press("escape")
  tab
}

test "whatever was open or typed, Back and Forward show just what loading the address shows" {
  set_time_limit(120s)
  tab = open_with_signs(addresses[each(0..addresses.size)])
  opener = openers[each(0..openers.size)]
  tab.click(css(".shelf a", text: "1"))
  tab.type("Invent a sign for", "SP")
  tab.click(opener)
  tab.back()
  expect_as_if_loaded(tab)
  tab.forward()
  expect_as_if_loaded(tab)
}

test "Back and Forward keep the steps that can be undone" {
  tab = open_tab("/?words=cat,bat")
  tab.click("Cancel")
  invent(tab, "IGHT")
  tab.click("Lesson 2: The counting house")
  tab.back()
  tab.click("Cancel")
  tab.press("ctrl+z")
  expect marks_drawn(tab) == 106
}
