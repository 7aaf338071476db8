// Whatever is done in one tab is done to the latest work, wherever that was saved.
import json
import test_tabs { BrowserTab, css, open_tab }
import ./play { invent, lift_last_wedge, runs_listed }
import ./satchel { Satchel }

with test_tabs

type Act = invent | flatten | flatten_all | reshape | undo | redo | hand_in

fn act_in(tab: BrowserTab, act: Act) {
  match act {
    :invent => invent(tab, "SP")
    :flatten => tab.click("Flatten ING")
    :flatten_all => tab.click("Flatten all")
    :reshape => lift_last_wedge(tab, "ING")
    :undo => tab.press_in("Ask an older pupil", "ctrl+z")
    :redo => tab.press_in("Ask an older pupil", "ctrl+shift+z")
    :hand_in => tab.click("Hand it in")
  }
}

// The first lesson has ING, IGHT and OUND, with a step to undo and RING to redo. Then another tab
// invents ZZ in `lesson`, and then this one acts.
fn act_after_save(act: Act, lesson: Str, is_heard: Bool) -> BrowserTab {
  tab = open_tab("/")
  invent(tab, "ING IGHT OUND RING")
  tab.click("Undo")
  var theirs = json.decode<Satchel>(tab.stored(:local, "satchel") else panic("nothing was saved"))
  var signs = theirs.signs_for(lesson)
  signs.invent("ZZ")
  theirs.keep_signs(lesson, signs)
  tab.store(:local, "satchel", json.encode(theirs), is_heard: is_heard)
  act_in(tab, act)
  tab.reload()
  tab
}

table runs_after(act: Act, is_same_lesson: Bool) -> Str {
  :invent      | true  => "ZZ SP ING IGHT OUND"
  :invent      | false => "SP ING IGHT OUND"
  :flatten     | true  => "ZZ IGHT OUND"
  :flatten     | false => "IGHT OUND"
  :flatten_all | _     => ""
  :undo        | false => "ING IGHT"
  :redo        | false => "ING IGHT OUND RING"
  _            | true  => "ZZ ING IGHT OUND"
  _            | false => "ING IGHT OUND"
}

test "every move builds on another tab's save, whether or not this tab heard of it" {
  set_time_limit(120s)
  act = Act.all[each(0..Act.all.size)]
  lesson = each("1", "2")
  tab = act_after_save(act, lesson, each(true, false))
  expect runs_listed(tab).join(" ") == runs_after(act, lesson == "1")
  expect tab.count(css(".shelf .seal")) == if act == :hand_in { 1 } else { 0 }
  if act == :reshape {
    expect tab.count(css("[aria-label='Reshape ING'] .wedge")) == 3
  }

  tab.visit("/?lesson=2")
  expect runs_listed(tab).join(" ") == if lesson == "2" { "ZZ" } else { "" }
}
