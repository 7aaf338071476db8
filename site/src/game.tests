import json
import test_tabs { css, open_tab }
import ./play { marks_drawn, runs_listed }
import ./shapes { Peg, Wedge }
import ./signs { Sign }

with test_tabs

test "each lesson keeps its own signs and its own history" {
  tab = open_tab("/")
  play.invent(tab, "ING")
  tab.type("Invent a sign for", "IGHT")
  tab.click("Lesson 2: The counting house")
  expect marks_drawn(tab) == 134 and tab.value("Invent a sign for") == ""
  expect tab.is_disabled("Undo") and tab.texts(css("[aria-current]")) == ["2"]
  play.invent(tab, "ABLE")
  tab.back()
  expect runs_listed(tab) == ["ING"]
  tab.click("Undo")
  expect marks_drawn(tab) == 106
  tab.forward()
  tab.reload()
  expect runs_listed(tab) == ["ABLE"]
}

test "an address that names no lesson opens the first" {
  expect marks_drawn(open_tab("/?lesson=99")) == 106
}

test "two tabs share their signs, and neither can undo the other's" {
  (first, second) = (open_tab("/"), open_tab("/"))
  play.invent(first, "ING")
  play.invent(second, "IGHT")
  expect runs_listed(first) == ["ING", "IGHT"] and first.is_disabled("Undo")
}

test "a tab that slept through another's save doesn't erase its sign" {
  tab = open_tab("/")
  one_sign = `{"work":{"1":{"list":{"signs":[{"run":"ING","pigment":0}]}}}}`
  tab.store(:local, "satchel", one_sign, is_heard: false)
  play.invent(tab, "IGHT")
  tab.reload()
  expect runs_listed(tab) == ["ING", "IGHT"]
}

test "signs that were flattened can be brought back after another tab works on another lesson" {
  (first, second) = (open_tab("/"), open_tab("/?lesson=2"))
  play.invent(first, "ING IGHT")
  first.click("Flatten all")
  play.invent(second, "ABLE")
  expect first.is_enabled("Undo")
  first.click("Undo")
  expect runs_listed(first) == ["ING", "IGHT"] and runs_listed(second) == ["ABLE"]
}

test "saved signs that break the rules aren't used" {
  tab = open_tab("/")
  one_sign = `{"work":{"1":{"list":{"signs":[{"run":"ING","pigment":0}]}}}}`
  tab.store(:local, "satchel", one_sign)
  expect runs_listed(tab) == ["ING"]
  tab.store(:local, "satchel", one_sign.replace(`}]`, `},{"run":"ING","pigment":1}]`))
  tab.reload()
  expect marks_drawn(tab) == 106
}

// IGHT is saved with this pigment and these wedges, beside an ING of pigment 0 that's a hook.
fn is_loaded(pigment: Int, own_shape: Shape?) -> Bool {
  signs = [
    Sign { run: "ING", pigment: 0, own_shape: [hook_on_peg(0)] },
    Sign { run: "IGHT", pigment, own_shape },
  ]
  tab = open_tab("/")
  tab.store(:local, "satchel", `{"work":{"1":{"list":{"signs":` + json.encode(signs) + "}}}}")
  tab.reload()
  expect marks_drawn(tab) is 75 | 106
  marks_drawn(tab) == 75
}

fn hook_on_peg(number: Int) -> Wedge {
  peg = Peg { x: number % 5, y: number / 5 }
  Wedge { head: peg, tail: peg }
}

test "saved signs that couldn't be told apart aren't used" {
  set_time_limit(120s)
  expect is_loaded(1, none)
    and is_loaded(1, [hook_on_peg(1)])
    and is_loaded(1, List.filled_by(8, hook_on_peg))
  expect not is_loaded(0, none)
  expect not is_loaded(1, [hook_on_peg(0)])
  expect not is_loaded(1, shapes.stock[5].reversed())
  expect not is_loaded(1, [])
  expect not is_loaded(1, List.filled_by(9, hook_on_peg))
}

test "two saved signs of one pigment aren't used, and the next save keeps a copy of them" {
  tab = open_tab("/")
  twins = `{"work":{"1":{"list":{"signs":[{"run":"ING","pigment":0},{"run":"IGHT","pigment":0}]}}}}`
  tab.store(:local, "satchel", twins)
  tab.reload()
  expect marks_drawn(tab) == 106
  play.invent(tab, "OUND")
  expect runs_listed(tab) == ["OUND"] and tab.stored(:local, "satchel.replaced") == twins
  tab.click("Flatten OUND")
  expect tab.stored(:local, "satchel.replaced") == twins
}

test "a save that can't be read at all is set aside whole" {
  tab = open_tab("/")
  text = each(`{"work":{"1":{"best":7`, `{"work":[1]}`, "12")
  tab.store(:local, "satchel", text)
  play.invent(tab, "OUND")
  expect runs_listed(tab) == ["OUND"] and tab.stored(:local, "satchel.unread") == text
}

test "one lesson's broken signs don't cost another its signs and its seal" {
  tab = open_tab("/?lesson=2")
  text = `{"work":{"1":{"list":{"signs":[{"run":"ING","pigment":0},{"run":"IGHT","pigment":0}]}},`
    + `"2":{"list":{"signs":[{"run":"ABLE","pigment":0}]},"best":80}}}`
  tab.store(:local, "satchel", text)
  tab.reload()
  expect runs_listed(tab) == ["ABLE"]
  expect tab.is_visible("Lesson 2: The counting house, done in 80 marks")
}

// Each is a part of what the next test saves, and something unreadable to put in its place.
const damages: List<(Text, Text)> = [
  (`"run":"ING"`, `"run":"ing"`),
  (`"run":"ING"`, `"run":"IGHT"`),
  (`"pigment":3`, `"pigment":12`),
  (`"pigment":3`, `"pigment":3,"own_shape":[]`),
  (`"pigment":3`, `"pigment":3,"own_shape":[{"head":{"x":5,"y":0}}]`),
  (`{"run":"ING","pigment":3}`, "null"),
  (`"best":70`, `"best":"70"`),
  (`"best":70`, `"best":1e99`),
  (`"3":{}`, `"3":[]`),
  (`"3":{}`, `"3":["AR"]`),
  (`"latest_homework":"A,B"`, `"latest_homework":7`),
]

test "whatever part of a save is damaged, all the rest is kept, and so is a copy of the text" {
  set_time_limit(120s)
  whole = `{"work":{"1":{"list":{"signs":[{"run":"ING","pigment":3},{"run":"IGHT","pigment":4}]},`
    + `"best":70},"2":{"list":{"signs":[{"run":"ABLE","pigment":0}]},"best":80},"3":{}},`
    + `"latest_homework":"A,B"}`
  (part, damage) = damages[each(0..damages.size)]
  expect whole.contains(part)
  text = whole.replace(part, damage)
  tab = open_tab("/?lesson=2")
  tab.store(:local, "satchel", text)
  play.invent(tab, "TAIN")
  tab.reload()
  expect runs_listed(tab) == ["ABLE", "TAIN"]
  expect tab.is_visible("Lesson 2: The counting house, done in 80 marks")

  done = if part.contains("best") { "" } else { ", done in 70 marks" }
  tab.click("Lesson 1: Night and morning{done}")
  is_list_damaged = part.contains("run") or part.contains("pigment")
  expect runs_listed(tab).join(" ") == if is_list_damaged { "" } else { "ING IGHT" }
  tab.click("Set your own homework")
  expect tab.value("Your words") == if part.contains("homework") { "" } else { "A B" }

  // An empty list holds nothing to keep a copy of.
  expect damage == `"3":[]` or tab.stored(:local, "satchel.replaced") == text
}

test "the game can still be played when nothing can be saved" {
  tab = open_tab("/")
  tab.set_storage_full(true)
  play.invent(tab, "ING IGHT")
  expect runs_listed(tab) == ["ING", "IGHT"]
}
