// What the page makes of storage that's damaged or full, or that an earlier version wrote.
import json
import test_tabs { css, open_tab }
import ./play { invent, marks_drawn, reshape, runs_listed, shape_listed, shape_offered }
import ./samples { hook, post, saved_best }
import ./shapes { Peg, Shape, Wedge, stock }
import ./signs { Sign }

with test_tabs

test "saved signs that break the rules aren't used" {
  tab = open_tab("/")
  one_sign = `{"work":{"1":{"list":{"signs":[{"run":"ING","pigment":0}]}}}}`
  tab.store(:local, "satchel", one_sign)
  expect runs_listed(tab) == ["ING"]
  tab.store(:local, "satchel", one_sign.replace(`}]`, `},{"run":"ING","pigment":1}]`))
  tab.reload()
  expect marks_drawn(tab) == 106
}

// IGHT is saved with this pigment and these wedges, beside an ING of pigment 0 that's a hook.
fn is_loaded(pigment: Int, own_shape: Shape?) -> Bool {
  signs = [
    Sign { run: "ING", pigment: 0, own_shape: [hook_on_peg(0)] },
    Sign { run: "IGHT", pigment, own_shape },
  ]
  tab = open_tab("/")
  tab.store(:local, "satchel", `{"work":{"1":{"list":{"signs":` + json.encode(signs) + "}}}}")
  tab.reload()
  expect marks_drawn(tab) is 75 | 106
  marks_drawn(tab) == 75
}

fn hook_on_peg(number: Int) -> Wedge {
  peg = Peg { x: number % 5, y: number / 5 }
  Wedge { head: peg, tail: peg }
}

test "saved signs that couldn't be told apart aren't used" {
  set_time_limit(120s)
  expect is_loaded(1, none)
    and is_loaded(1, [hook_on_peg(1)])
    and is_loaded(1, List.filled_by(8, hook_on_peg))
  expect not is_loaded(0, none)
  expect not is_loaded(1, [hook_on_peg(0)])
  expect not is_loaded(1, stock[5].reversed())
  expect not is_loaded(1, [])
  expect not is_loaded(1, List.filled_by(9, hook_on_peg))
}

test "two saved signs of one pigment aren't used, and the next save keeps a copy of them" {
  tab = open_tab("/")
  twins = `{"work":{"1":{"list":{"signs":[{"run":"ING","pigment":0},{"run":"IGHT","pigment":0}]}}}}`
  tab.store(:local, "satchel", twins)
  tab.reload()
  expect marks_drawn(tab) == 106
  invent(tab, "OUND")
  expect runs_listed(tab) == ["OUND"] and tab.stored(:local, "satchel.replaced") == twins
  tab.click("Flatten OUND")
  expect tab.stored(:local, "satchel.replaced") == twins
}

test "a save that can't be read at all is set aside whole" {
  tab = open_tab("/")
  text = each(`{"work":{"1":{"best":7`, `{"work":[1]}`, "12")
  tab.store(:local, "satchel", text)
  invent(tab, "OUND")
  expect runs_listed(tab) == ["OUND"] and tab.stored(:local, "satchel.unread") == text
}

test "one lesson's broken signs don't cost another its signs and its seal" {
  tab = open_tab("/?lesson=2")
  text = `{"work":{"1":{"list":{"signs":[{"run":"ING","pigment":0},{"run":"IGHT","pigment":0}]}},`
    + `"2":{"list":{"signs":[{"run":"ABLE","pigment":0}]},"best":80}}}`
  tab.store(:local, "satchel", text)
  tab.reload()
  expect runs_listed(tab) == ["ABLE"]
  expect tab.is_visible("Lesson 2: The counting house, done in 80 marks")
}

// Each is a part of what the next test saves, and something unreadable to put in its place.
const damages: List<(Text, Text)> = [
  (`"run":"ING"`, `"run":"ing"`),
  (`"run":"ING"`, `"run":"IGHT"`),
  (`"pigment":3`, `"pigment":12`),
  (`"pigment":3`, `"pigment":3,"own_shape":[]`),
  (`"pigment":3`, `"pigment":3,"own_shape":[{"head":{"x":5,"y":0}}]`),
  (`{"run":"ING","pigment":3}`, "null"),
  (`"best":70`, `"best":"70"`),
  (`"best":70`, `"best":1e99`),
  (`"3":{}`, `"3":[]`),
  (`"3":{}`, `"3":["AR"]`),
  (`"latest_homework":"A,B"`, `"latest_homework":7`),
]

test "whatever part of a save is damaged, all the rest is kept, and so is a copy of the text" {
  set_time_limit(120s)
  whole = `{"work":{"1":{"list":{"signs":[{"run":"ING","pigment":3},{"run":"IGHT","pigment":4}]},`
    + `"best":70},"2":{"list":{"signs":[{"run":"ABLE","pigment":0}]},"best":80},"3":{}},`
    + `"latest_homework":"A,B"}`
  (part, damage) = damages[each(0..damages.size)]
  expect whole.contains(part)
  text = whole.replace(part, damage)
  tab = open_tab("/?lesson=2")
  tab.store(:local, "satchel", text)
  invent(tab, "TAIN")
  tab.reload()
  expect runs_listed(tab) == ["ABLE", "TAIN"]
  expect tab.is_visible("Lesson 2: The counting house, done in 80 marks")

  done = if part.contains("best") { "" } else { ", done in 70 marks" }
  tab.click("Lesson 1: Night and morning{done}")
  is_list_damaged = part.contains("run") or part.contains("pigment")
  expect runs_listed(tab).join(" ") == if is_list_damaged { "" } else { "ING IGHT" }
  tab.click("Set your own homework")
  expect tab.value("Your words") == if part.contains("homework") { "" } else { "A B" }

  // An empty list holds nothing to keep a copy of.
  expect damage == `"3":[]` or tab.stored(:local, "satchel.replaced") == text
}

test "a saved count that the tablet couldn't have had earns no seal, and doesn't block a real one" {
  tab = open_tab("/")
  tab.store(:local, "satchel", saved_best(each(500, 73, 19, 0, -3)))
  tab.reload()
  expect tab.is_visible("Lesson 1: Night and morning") and tab.count(css(".seal, .fired")) == 0
  invent(tab, "IGHT ING OUND")
  tab.click("Hand it in")
  tab.reload()
  expect tab.is_visible("Lesson 1: Night and morning, done in 68 marks")
}

test "a saved count that fills the clay exactly keeps its seal" {
  tab = open_tab("/")
  tab.store(:local, "satchel", saved_best(72))
  expect tab.is_visible("Lesson 1: Night and morning, done in 72 marks")
  expect tab.count(css(".shelf .seal.fits")) == 1
}

test "a damaged drawing gives stock wedges, and spares the others" {
  set_time_limit(120s)
  nine = json.encode(stock[0] + stock[7] + stock[8])
  damaged = each("7", "null", "[]", `[{"head":{"x":5,"y":0},"tail":{"x":0,"y":0}}]`, nine)
  tab = open_tab("/")
  tab.store(
    :local,
    "drawings",
    `{"by_run":{"ING":` + damaged + `,"IGHT":` + json.encode(post) + "}}",
  )
  invent(tab, "ING OUND")
  reshape(tab, "OUND", hook)
  tab.reload()
  expect shape_listed(tab, "ING") == stock[0] and shape_offered(tab, "IGHT") == post
}

test "drawings that can't be read at all cost no signs, and are set aside whole" {
  set_time_limit(120s)
  tab = open_tab("/")
  invent(tab, "ING")
  text = each(`{"by_run":{"IGHT":[`, `{"by_run":[1]}`)
  tab.store(:local, "drawings", text)
  tab.reload()
  expect runs_listed(tab) == ["ING"] and shape_offered(tab, "IGHT") == stock[1]
  reshape(tab, "ING", hook)
  expect tab.stored(:local, "drawings.unread") == text
}

test "the game can still be played when nothing can be saved" {
  tab = open_tab("/")
  tab.set_storage_full(true)
  invent(tab, "ING IGHT")
  expect runs_listed(tab) == ["ING", "IGHT"]
}

test "a drawing lasts for the visit when nothing can be saved" {
  set_time_limit(120s)
  tab = open_tab("/")
  tab.set_storage_full(true)
  invent(tab, "IGHT")
  reshape(tab, "IGHT", post)
  tab.click("Lesson 2: The counting house")
  expect shape_offered(tab, "IGHT") == post
}

// Reshaping refuses such a shape, but an earlier version of the page saved it.
test "a saved sign that hides a wedge to look like another is kept, and can be drawn again" {
  hidden = Wedge { head: Peg { x: 0, y: 0 }, tail: Peg { x: 3, y: 3 } }
  signs = [
    Sign { run: "ING", pigment: 0 },
    Sign { run: "IGHT", pigment: 1, own_shape: stock[0] + [hidden] },
  ]
  tab = open_tab("/")
  tab.store(:local, "satchel", `{"work":{"1":{"list":{"signs":` + json.encode(signs) + "}}}}")
  expect marks_drawn(tab) == 75
  tab.click("Reshape IGHT")
  expect tab.is_visible("That shape belongs to another sign.")
  for _ in 0..2 { tab.click("Lift the last wedge") }
  tab.click("Keep this shape")
  expect tab.count(css("[aria-label='Reshape IGHT'] .wedge")) == 3
}

// The version before drawings were remembered wrote this.
const earlier_save = `{"work":{"1":{"list":{"signs":[{"run":"IGHT","pigment":0,"own_shape":`
  + `[{"head":{"x":2,"y":0},"tail":{"x":2,"y":4}}]}]}}},"latest_homework":"","earlier_homework":[]}`

test "a shape from an earlier version stays, and is remembered once it's kept again" {
  set_time_limit(120s)
  (tab, easy) = (open_tab("/"), open_tab("/?exercise=easy-2"))
  tab.store(:local, "satchel", earlier_save)
  for opened in [tab, easy] { opened.reload() }
  expect shape_listed(tab, "IGHT") == post and shape_offered(easy, "IGHT") == stock[0]
  tab.click("Reshape IGHT")
  tab.click("Keep this shape")
  expect shape_offered(easy, "IGHT") == post
}
