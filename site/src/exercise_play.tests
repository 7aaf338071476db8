// An exercise plays as a lesson does, and keeps its work to itself.
import json
import test_tabs { BrowserTab, css, open_tab, role }
import ./exercises
import ./model
import ./play {
  earn_seal, forecast, invent, lift_last_wedge, marks_drawn, runs_listed, set_homework, title,
}
import ./samples { exercise }

with test_tabs

fn follow_hints(tab: BrowserTab) {
  for _ in 0..24 {
    tab.click("Ask an older pupil")
    said = tab.texts(css(".speech"))[0]
    if said.contains("nothing to teach") { return }
    if said.contains("Flatten it") {
      tab.click("Flatten {said.replace("“", "").cut(' ').0}")
    } else {
      tab.click("Show me")
      tab.press("enter")
    }
  }
}

test "Hard 12 is the same for everyone, is too much for the hasty pupil, and yields to the hints" {
  (tab, other) = (open_tab("/?exercise=hard-12"), open_tab("/?exercise=hard-12", browser: "friend"))
  for shown in [tab, other] {
    expect title(shown) == "Hard 12" and shown.count(role(:alert)) == 0
    expect shown.texts(css(".lesson .word")) == exercise("hard-12").words
    expect shown.texts(css(".count, .teacher"))
      == ["122 marks, and room for 88. 34 too many", "Teacher’s best 86"]
  }

  invent(tab, model.hasty_signs(exercise("hard-12").words).join(" "))
  expect marks_drawn(tab) == 89 and not tab.is_visible("Hand it in")
  follow_hints(tab)
  tab.click("Hand it in")
  tab.reload()
  expect tab.is_visible("You’ve handed this lesson in with 86 marks.")
  expect tab.count(css(".hand-in .seal.gold")) == 1 and tab.count(css(".shelf .seal")) == 0
}

test "an exercise has forecasts, undo and reshaping, and shares its signs only with its own tabs" {
  (tab, twin, next) =
    (open_tab("/?exercise=easy-1"), open_tab("/?exercise=easy-1"), open_tab("/?exercise=hard-1"))
  tab.type("Invent a sign for", "SIDE")
  expect forecast(tab) == ["−15", "+5", "It would save 10 marks."]
  invent(tab, "SIDE ILL")
  invent(next, "ROUND")
  tab.click("Undo")
  lift_last_wedge(twin, "SIDE")
  expect tab.count(css("[aria-label='Reshape SIDE'] .wedge")) == 3
  expect [tab, twin, next].map(shown => runs_listed(shown).join(" ")) == ["SIDE", "SIDE", "ROUND"]
  expect runs_listed(open_tab("/?lesson=1")) == []
}

test "an exercise's words, typed as homework, are a lesson of their own" {
  tab = open_tab("/")
  id = each("easy-1", "hard-12")
  earn_seal(tab, id)
  tab.press("escape")
  before = tab.screen()
  set_homework(tab, exercise(id).words.join(" "))
  expect title(tab) == "Homework of your own" and runs_listed(tab) == []
  expect id == "easy-1" or not tab.has_text(css(".count"), "room for 88.")

  // A seal would show once the tablet fits.
  invent(tab, exercise(id).answer.join(" ") + " ZZ")
  expect tab.is_visible("Hand it in") and tab.count(css(".seal")) == 0
  tab.back()
  expect tab.screen() == before
}
