import test_tabs { css, open_tab, role }
import ./play { invent, marks_drawn }

with test_tabs

test "a tablet can be handed in only while it fits" {
  tab = open_tab("/")
  invent(tab, "IGHT ING")
  expect not tab.is_visible("Hand it in")
  invent(tab, "OUND XYZ")
  expect marks_drawn(tab) == 72 and tab.is_visible("Hand it in")
  invent(tab, "BRI")
  expect not tab.is_visible("Hand it in")
}

test "the teacher reads the lesson back, and seals it" {
  tab = open_tab("/")
  invent(tab, "IGHT ING OUND")
  tab.click("Hand it in")
  expect tab.texts(css(".read")).join(" ")
    == "NIGHT LIGHT BRIGHT SIGHT RIGHT MIGHT FLIGHT TIGHT "
      + "SING RING BRING SPRING MORNING EVENING STRING WING ROUND SOUND GROUND HOUND"
  expect tab.count(css(".written > *")) == 54
  expect tab.has_text(css(".judgment"), "106 letters in 68 marks")
  expect tab.has_text(css(".judgment"), "Save 1 more mark and")
  tab.click(css("dialog a", text: "Next lesson"))
  expect marks_drawn(tab) == 134 and tab.count(role(:dialog)) == 0
  expect tab.is_visible("Lesson 1: Night and morning, done in 68 marks")
  expect tab.count(css(".shelf .seal.fits")) == 1
}

test "a shorter tablet earns the gold seal, which flattening doesn't take away" {
  tab = open_tab("/")
  invent(tab, "IGHT ING OUND")
  tab.click("Hand it in")
  tab.click("Back to the tablet")
  expect not tab.is_visible("Hand it in")
  invent(tab, "RING")
  tab.click("Hand it in")
  expect tab.has_text(css(".judgment"), "You will be a scribe")
  tab.press("escape")
  tab.click("Flatten RING")
  tab.reload()
  expect tab.is_visible("You’ve handed this lesson in with 67 marks.")
  expect tab.count(css(".shelf .seal.masterly")) == 1
}

test "every lesson can be played to its gold seal, and the last leads nowhere" {
  set_time_limit(120s)
  tab = open_tab("/")
  for lesson in curriculum {
    invent(tab, lesson.answer.reversed().join(" "))
    tab.click("Hand it in")
    expect tab.texts(css(".read")) == lesson.words
    if lesson.id != "7" { tab.click(css("dialog a", text: "Next lesson")) }
  }

  expect tab.count(css(".shelf .seal.masterly")) == 7 and not tab.is_visible("Next lesson")
}
