import test_tabs { css, open_tab, role }
import ./lessons { curriculum }
import ./play { invent, marks_drawn, open_screen }
import ./reader { read_each, read_tablet }

with test_tabs

test "a tablet can be handed in only while it fits" {
  tab = open_tab("/")
  invent(tab, "IGHT ING")
  expect not tab.is_visible("Hand it in")
  invent(tab, "OUND XYZ")
  expect marks_drawn(tab) == 72 and tab.is_visible("Hand it in")
  invent(tab, "BRI")
  expect not tab.is_visible("Hand it in")
}

test "the teacher reads the lesson back, and seals it" {
  tab = open_tab("/")
  invent(tab, "IGHT ING OUND")
  tab.click("Hand it in")
  expect tab.texts(css(".read")).join(" ")
    == "NIGHT LIGHT BRIGHT SIGHT RIGHT MIGHT FLIGHT TIGHT "
      + "SING RING BRING SPRING MORNING EVENING STRING WING ROUND SOUND GROUND HOUND"
  expect tab.count(css(".written > *")) == 54
  expect tab.has_text(css(".judgment"), "106 letters in 68 marks")
  expect tab.has_text(css(".judgment"), "Save 1 more mark and")
  tab.click(css("dialog a", text: "Next lesson"))
  expect marks_drawn(tab) == 134 and tab.count(role(:dialog)) == 0
  expect tab.is_visible("Lesson 1: Night and morning, done in 68 marks")
  expect tab.count(css(".shelf .seal.fits")) == 1
}

test "in the reading, each word is beside its own marks, drawn as they are on the tablet" {
  tab = open_screen("/", is_still: true)
  invent(tab, "RING IGHT ING OUND")
  signs = read_tablet(tab).signs
  tab.click("Hand it in")
  expect read_each(tab, ".written", signs) == curriculum[0].words
  expect tab.texts(css(".written + .read")) == curriculum[0].words
  expect tab.count(css(".written > *")) == 50
}

// The teacher's search settles on TE, LOW, VER, ENT, ION, ATION and FOLLOW for these, in 108 marks.
const beatable = "LOWEST,BELOW,ALTER,RIVER,FALLING,FOLLOW,FOLLOWED,LANTERN,SHIVER,PLOVER,"
  + "DONATION,PATIENT,ATTENTION,MENTION,CONTENT,RELATE,CREATE,STATION,RATION,EXTENT"

test "the teacher's words and seal suit a tablet that's longer, as short, or shorter" {
  tab = open_tab("/?words={beatable}")
  expect tab.is_visible("Teacher’s best 108")
  for (runs, marks, words, seal) in [
    (
      "AT ER ENT LOW ION FOLLOW ZZ",
      110,
      "It will do. Save 2 more marks and you shall have my gold seal.",
      "fits",
    ),
    (
      "TE LOW VER ENT ION ATION FOLLOW",
      108,
      "I could do no better myself. You will be a scribe.",
      "gold",
    ),
    (
      "AT ER ENT LOW ION FOLLOW",
      107,
      "That is shorter than mine. Sit here, and I will take your bench.",
      "gold",
    ),
  ] {
    invent(tab, runs)
    tab.click("Hand it in")
    expect tab.texts(css(".judgment"))
      == ["130 letters in {marks} marks, and not one lost. “{words}”"]
    expect tab.count(css(".judgment .seal.{seal}")) == 1
    tab.click("Back to the tablet")
    expect tab.count(css(".hand-in .seal.{seal}")) == 1
    tab.click("Flatten all")
  }
}

test "a shorter tablet earns the gold seal, which flattening doesn't take away" {
  tab = open_tab("/")
  invent(tab, "IGHT ING OUND")
  tab.click("Hand it in")
  tab.click("Back to the tablet")
  expect not tab.is_visible("Hand it in")
  invent(tab, "RING")
  tab.click("Hand it in")
  expect tab.has_text(css(".judgment"), "You will be a scribe")
  tab.press("escape")
  tab.click("Flatten RING")
  tab.reload()
  expect tab.is_visible("You’ve handed this lesson in with 67 marks.")
  expect tab.count(css(".shelf .seal.gold")) == 1
  expect tab.count(css(".hand-in .seal.gold")) == 1
}

test "a tablet that's longer than the one handed in is soft, and can't be handed in" {
  tab = open_tab("/")
  invent(tab, "ING IGHT OUND")
  tab.click("Hand it in")
  tab.click("Back to the tablet")
  invent(tab, "ZZ")
  expect marks_drawn(tab) == 71 and tab.count(css(".tablet.fired")) == 0
  expect tab.texts(css(".hand-in :is(p, a, button)"))
    == ["You’ve handed this lesson in with 68 marks.", "Next lesson"]
  tab.click("Flatten ZZ")
  expect marks_drawn(tab) == 68 and tab.count(css(".tablet.fired")) == 1
}
