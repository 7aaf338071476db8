// Whatever is done in one tab is done to the latest work, wherever that was saved.
import json
import test_tabs { BrowserTab, css, open_tab }
import ./play { invent, lift_last_wedge, reshape, runs_listed, shape_listed, shape_offered }
import ./samples { hook, post, roof, saved_best, saved_drawings }
import ./satchel { Satchel }
import ./shapes { stock }

with test_tabs

test "two tabs share their signs, and neither can undo the other's" {
  (first, second) = (open_tab("/"), open_tab("/"))
  invent(first, "ING")
  invent(second, "IGHT")
  expect runs_listed(first) == ["ING", "IGHT"] and first.is_disabled("Undo")
}

test "signs that were flattened can be brought back after another tab works on another lesson" {
  (first, second) = (open_tab("/"), open_tab("/?lesson=2"))
  invent(first, "ING IGHT")
  first.click("Flatten all")
  invent(second, "ABLE")
  expect first.is_enabled("Undo")
  first.click("Undo")
  expect runs_listed(first) == ["ING", "IGHT"] and runs_listed(second) == ["ABLE"]
}

type Act = invent | flatten | flatten_all | reshape | undo | redo | hand_in

fn act_in(tab: BrowserTab, act: Act) {
  match act {
    :invent => invent(tab, "SP")
    :flatten => tab.click("Flatten ING")
    :flatten_all => tab.click("Flatten all")
    :reshape => lift_last_wedge(tab, "ING")
    :undo => tab.press_in("Ask an older pupil", "ctrl+z")
    :redo => tab.press_in("Ask an older pupil", "ctrl+shift+z")
    :hand_in => tab.click("Hand it in")
  }
}

// The first lesson has ING, IGHT and OUND, with a step to undo and RING to redo. Then another tab
// invents ZZ in `lesson`, and then this one acts.
fn act_after_save(act: Act, lesson: Str, is_heard: Bool) -> BrowserTab {
  tab = open_tab("/")
  invent(tab, "ING IGHT OUND RING")
  tab.click("Undo")
  var theirs = json.decode<Satchel>(tab.stored(:local, "satchel") else panic("nothing was saved"))
  var signs = theirs.signs_for(lesson)
  signs.invent("ZZ")
  theirs.keep_signs(lesson, signs)
  tab.store(:local, "satchel", json.encode(theirs), is_heard: is_heard)
  act_in(tab, act)
  tab.reload()
  tab
}

table runs_after(act: Act, is_same_lesson: Bool) -> Str {
  :invent      | true  => "ZZ SP ING IGHT OUND"
  :invent      | false => "SP ING IGHT OUND"
  :flatten     | true  => "ZZ IGHT OUND"
  :flatten     | false => "IGHT OUND"
  :flatten_all | _     => ""
  :undo        | false => "ING IGHT"
  :redo        | false => "ING IGHT OUND RING"
  _            | true  => "ZZ ING IGHT OUND"
  _            | false => "ING IGHT OUND"
}

test "every move builds on another tab's save, whether or not this tab heard of it" {
  set_time_limit(120s)
  act = Act.all[each(0..Act.all.size)]
  lesson = each("1", "2")
  tab = act_after_save(act, lesson, each(true, false))
  expect runs_listed(tab).join(" ") == runs_after(act, lesson == "1")
  expect tab.count(css(".shelf .seal")) == if act == :hand_in { 1 } else { 0 }
  if act == :reshape {
    expect tab.count(css("[aria-label='Reshape ING'] .wedge")) == 3
  }

  tab.visit("/?lesson=2")
  expect runs_listed(tab).join(" ") == if lesson == "2" { "ZZ" } else { "" }
}

test "handing in keeps a better count that another tab has just saved" {
  tab = open_tab("/")
  invent(tab, "IGHT ING OUND")
  tab.store(:local, "satchel", saved_best(67), is_heard: false)
  tab.click("Hand it in")
  tab.reload()
  expect tab.is_visible("Lesson 1: Night and morning, done in 67 marks")
}

test "the teacher gives no seal to a tablet that another tab has made since" {
  (first, second) = (open_tab("/"), open_tab("/"))
  invent(first, "IGHT ING OUND")
  first.click("Hand it in")
  expect first.count(css(".judgment .seal.fits")) == 1
  invent(second, "RING")
  expect first.count(css(".seal.gold")) == 0 and first.is_visible("Hand it in")
}

test "the picture and the offer to forget follow what another tab does" {
  set_time_limit(120s)
  (first, second) = (open_tab("/"), open_tab("/?lesson=2"))
  invent(first, "IGHT")
  invent(second, "IGHT")
  second.click("Reshape IGHT")
  reshape(first, "IGHT", post)
  first.click("Flatten IGHT")
  expect shape_offered(first, "IGHT") == post
  second.click("Forget my drawing")
  first.click("Invent")
  expect shape_listed(first, "IGHT") == stock[0] and shape_listed(second, "IGHT") == stock[0]

  // Neither has touched the other's signs, so each can still undo its own.
  expect first.is_enabled("Undo") and second.is_enabled("Undo")
}

test "a tab that slept through a change of drawing gives the sign the picture that it showed" {
  set_time_limit(120s)
  (with_post, with_roof, empty) =
    (saved_drawings([("IGHT", post)]), saved_drawings([("IGHT", roof)]), saved_drawings([]))
  (before, after) = each((with_post, with_roof), (with_post, empty), (empty, with_roof))
  tab = open_tab("/")
  tab.store(:local, "drawings", before)
  shown = shape_offered(tab, "IGHT")
  expect shown == if before == empty { stock[0] } else { post }
  tab.store(:local, "drawings", after, is_heard: false)
  tab.click("Invent")
  expect shape_listed(tab, "IGHT") == shown and tab.stored(:local, "drawings") == after
}

test "a tab that slept through another's sign doesn't make a twin of it" {
  set_time_limit(120s)
  tab = open_tab("/")
  tab.store(:local, "drawings", saved_drawings([("IGHT", post)]))
  expect shape_offered(tab, "IGHT") == post
  theirs = `{"run":"ING","pigment":0,"own_shape":` + json.encode(post) + "}"
  tab.store(
    :local,
    "satchel",
    `{"work":{"1":{"list":{"signs":[` + theirs + "]}}}}",
    is_heard: false,
  )
  tab.click("Invent")
  expect shape_listed(tab, "ING") == post and shape_listed(tab, "IGHT") == stock[1]
  tab.reload()
  expect runs_listed(tab) == ["ING", "IGHT"]
}

test "keeping and forgetting build on another tab's drawings, whether or not this tab heard" {
  set_time_limit(120s)
  tab = open_tab("/")
  invent(tab, "ING")
  reshape(tab, "ING", post)
  tab.click("Reshape ING")
  theirs = saved_drawings([("ING", roof), ("OUND", hook)])
  tab.store(:local, "drawings", theirs, is_heard: each(true, false))
  label = each("Keep this shape", "Forget my drawing")
  tab.click(label)
  tab.reload()
  tab.click("Flatten ING")
  expect shape_offered(tab, "OUND") == hook
  expect shape_offered(tab, "ING") == if label == "Keep this shape" { post } else { stock[0] }
}
