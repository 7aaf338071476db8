import test_tabs { BrowserTab, css, open_tab }
import ./play { are_stacked, earn_seal, enter_room, invent, open_screen, runs_listed, title }

with test_tabs

test "the house shows how far each exercise has come, and opens the one that's chosen" {
  set_time_limit(120s)
  tab = open_tab("/")
  earn_seal(tab, "easy-1")
  tab.visit("/?exercise=easy-2")
  invent(tab, "IGHT")
  earn_seal(tab, "easy-100", is_gold: false)
  tab.click(css("dialog a", text: "Next lesson"))
  expect title(tab) == "Easy 2" and runs_listed(tab) == ["IGHT"]

  tab.click("The tablet house")
  for label in ["Easy 1, gold", "Easy 2, begun", "Easy 3, untouched", "Easy 100, sealed"] {
    expect tab.is_visible(label)
  }

  expect tab.texts(css(".rack a")) == List.filled_by(100, place => "{place + 1}")
  expect [".tile.gold", ".begun", ".sealed", ".open", "[aria-current]"].map(
    mark => tab.texts(css(".rack {mark}")).join(" ")
  ) == ["1", "2", "100", "2", "2"]
  expect tab.count(css(".rack .gold .seal.gold")) == 1
    and tab.count(css(".rack .sealed .fits")) == 1
  expect tab.texts(css(".tally"))
    == ["2 of 100 sealed, 1 gold", "0 of 100 sealed, 0 gold", "0 of 100 sealed, 0 gold"]
  for room in ["Middling", "Hard"] {
    enter_room(tab, room)
    expect tab.count(css(".rack .untouched")) == 100 and tab.count(css(".rack .open")) == 0
  }

  tab.click("Hard 12, untouched")
  expect title(tab) == "Hard 12"
    and tab.address() == "/?exercise=hard-12"
    and tab.count(css("dialog")) == 0
}

test "it starts at the open exercise's grade, and closes if that's chosen again, or on Back" {
  tab = open_tab("/?exercise=middling-5")
  expect tab.attribute(css(".shelf [aria-current]"), "aria-label") == "The tablet house"
  tab.click("The tablet house")
  tab.click("Middling 5, untouched")
  expect tab.count(css("dialog")) == 0
  tab.click("Lesson 2: The counting house")
  tab.click("The tablet house")
  tab.back()
  expect title(tab) == "Middling 5" and tab.count(css("dialog")) == 0
}

test "it follows another tab's work, in which a seal outlasts its signs" {
  (tab, other) = (open_tab("/"), open_tab("/?exercise=easy-3"))
  tab.click("The tablet house")
  invent(other, "ZZ")
  expect tab.is_visible("Easy 3, begun")
  other.click("Flatten all")
  expect tab.is_visible("Easy 3, untouched")
  earn_seal(other, "easy-3")
  other.press("escape")
  other.click("Flatten all")
  expect tab.is_visible("Easy 3, gold") and tab.is_visible("1 of 100 sealed, 1 gold")
}

test "opening it changes no signs, seals or undo" {
  tab = open_tab("/")
  invent(tab, "IGHT ING OUND RING")
  tab.click("Hand it in")
  tab.press("escape")
  tab.click("Undo")
  saved = tab.stored(:local, "satchel")
  enter_room(tab, "Hard")
  tab.press("ctrl+z")
  tab.click("Close")
  expect tab.stored(:local, "satchel") == saved and tab.is_enabled("Redo")
  tab.click("Undo")
  expect runs_listed(tab) == ["ING", "IGHT"]
}

test "it works by keyboard, and the arrows follow the rows as they're drawn" {
  set_time_limit(120s)
  tab = open_screen("/", each(320, 544, 545, 1280), 740)
  tab.press_in("The tablet house", "enter")
  for key in ["tab", "tab", "right", "right", "tab", "tab"] { tab.press(key) }
  expect tab.is_focused("Hard 1, untouched")
  first = tab.bounding_box(css(":focus"))
  tab.press("down")
  below = tab.bounding_box(css(":focus"))
  expect below.x == first.x and first.y < below.y < first.y + 2.0 * first.height
  for (key, number) in [
    ("up", 1), ("left", 1), ("end", 100), ("down", 100), ("left", 99), ("home", 1), ("right", 2),
    ("tab", 3),
  ] {
    tab.press(key)
    expect tab.is_focused("Hard {number}, untouched")
  }

  tab.press("enter")
  expect title(tab) == "Hard 3" and tab.is_focused("The tablet house")
}

test "Down moves a row of ten on a wide screen, but not while Alt is held" {
  tab = open_screen("/?exercise=easy-12", 1280, 720)
  tab.click("The tablet house")
  tab.focus("Easy 12, untouched")
  tab.press("alt+down")
  expect tab.is_focused("Easy 12, untouched")
  tab.press("down")
  expect tab.is_focused("Easy 22, untouched")
}

fn is_on_screen(tab: BrowserTab, selector: Str) -> Bool {
  box = tab.bounding_box(css(selector))
  0.0 <= box.x and box.x + box.width <= 320.0 and 0.0 <= box.y and box.y + box.height <= 640.0
}

test "after lesson 7 it opens in place of the reading, and fits a small phone" {
  set_time_limit(120s)
  tab = open_screen("/?lesson=7", 320, 640, is_still: true)
  expect is_on_screen(tab, ".shelf > :last-child")
    and is_on_screen(tab, "[aria-label='How to play']")
  invent(tab, "ON RE AT ENT ATE ION TENT ATION NOTION")
  tab.click("Hand it in")
  expect tab.has_text(css(".judgment"), "134 letters in 90 marks")
  tab.click(css("dialog button", text: "Next lesson"))
  expect tab.texts(css("dialog h2")) == ["The tablet house"] and is_on_screen(tab, ".house")
  expect tab.is_focused(css("#house-title"))
  for part in ["html", ".shelf", ".house", "[role=tablist]", "[role=tab]", ".standings", ".rack"] {
    expect not tab.overflows_horizontally(css(part))
  }

  tab.focus("Easy 100, untouched")
  expect is_on_screen(tab, ":focus") and is_on_screen(tab, "[aria-label=Close]")
  tab.click("Close")
  expect tab.count(css("dialog")) == 0 and tab.count(css(".hand-in:focus-within")) == 1
  expect runs_listed(tab).size == 9
  expect are_stacked(tab, ".tablet .signs>ul .big-brother .lesson")
  expect is_on_screen(tab, "[aria-label=Undo]")
  tab.click("Undo")
  expect runs_listed(tab).join(" ") == "ON RE AT ENT ATE ION TENT ATION"
}
