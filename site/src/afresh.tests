// Nothing that was opened, asked, typed or pointed at stays once what it was about has gone, and an
// address that's reached by Back or Forward shows what it shows when it's loaded.
import test_tabs { BrowserTab, css, open_tab, role }
import ./play { invent, marks_drawn, set_homework, title }

with test_tabs

type Begun = reshaping | reading | hint | pointing
type Upheaval = other_lesson | other_signs | flattened_and_back

// Two lessons add a word each to these, so that the same signs fit both on the clay.
const shared_words =
  "NIGHT,LIGHT,BRIGHT,SIGHT,SING,RING,BRING,WING,ROUND,SOUND,HOUND,A,B,C,D,E,F,G,H"

fn begin(tab: BrowserTab, begun: Begun) {
  match begun {
    :reshaping => tab.click("Reshape IGHT")
    :reading => tab.click("Hand it in")
    :hint => tab.click("Ask an older pupil")
    :pointing => tab.hover("Flatten IGHT")
  }
}

fn leftovers(tab: BrowserTab) -> Int { tab.count(css("dialog, .speech, .lit")) }

test "nothing is left over from another lesson or from other signs" {
  set_time_limit(120s)
  (tab, other) = (open_tab("/?words={shared_words},I"), open_tab("/?words={shared_words},J"))
  invent(tab, "ING OUND IGHT")
  invent(other, "ING OUND IGHT")
  set_homework(tab, "{shared_words},J")
  expect leftovers(tab) == 0
  begun = Begun.all[each(0..Begun.all.size)]
  begin(tab, begun)
  expect leftovers(tab) > 0

  match Upheaval.all[each(0..Upheaval.all.size)] {
    :other_lesson => tab.back()
    :other_signs => {
      invent(other, "IGH")
      other.click("Flatten IGHT")
    }
    :flattened_and_back => for label in ["Flatten IGHT", "Undo"] { other.click(label) }
  }

  // A real pointer may now be resting on a sign, which is then rightly lit.
  expect tab.count(css("dialog, .speech")) == 0
  tab.hover(css("h1"))
  expect leftovers(tab) == 0
}

test "choosing the lesson that's already open leaves the letters and the hint" {
  tab = open_tab("/")
  invent(tab, "ING")
  tab.type("Invent a sign for", "RING")
  tab.click("Ask an older pupil")
  hint = tab.texts(css(".speech"))
  tab.click("Lesson 1: Night and morning")
  expect tab.address() == "/?lesson=1" and tab.value("Invent a sign for") == "RING"
  expect hint.size == 1 and tab.texts(css(".speech")) == hint
}

test "a hint isn't carried over to a lesson that doesn't have its letters" {
  tab = open_tab("/")
  tab.click("Ask an older pupil")
  tab.click("Lesson 2: The counting house")
  tab.click("Ask an older pupil")

  // ABLE and TABLE both save 22, and the advice takes the first in the teacher's list.
  expect tab.texts(css(".speech")) == ["“Look for 4 letters that CABLE and PORTABLE share.”"]
}

test "going Back doesn't carry a drawing over to another lesson's sign for the same letters" {
  tab = open_tab("/")
  invent(tab, "ING")
  tab.click("Lesson 3: Stars and sparks")
  invent(tab, "AR ING")
  tab.click("Reshape ING")
  tab.click("Lift the last wedge")
  tab.back()
  expect tab.count(css("dialog")) == 0
}

test "going Back to a broken link opens the form again, and going Forward closes it" {
  tab = open_tab("/?words=cat,bat")
  tab.click("Cancel")
  tab.click("Lesson 2: The counting house")
  tab.back()
  expect tab.texts(role(:alert)) == ["A lesson has 20 words, and this has 2."]
  expect tab.value("Your words") == "cat bat" and title(tab) == "Night and morning"
  tab.forward()
  expect title(tab) == "The counting house" and tab.count(css("dialog, [role=alert]")) == 0
}

// The first three all have lesson 1 on the desk.
const addresses: List<Text> = ["/?words=cat,bat", "/?exercise=hard-0", "/", "/?exercise=easy-1"]

// What can be pressed on lesson 1's page, and leaves something showing.
const openers: List<Text> = [
  "Set your own homework",
  "How to play",
  "The tablet house",
  "Reshape ING",
  "Hand it in",
  "Ask an older pupil",
]

fn expect_as_if_loaded(tab: BrowserTab) {
  loaded = open_tab(tab.address())
  expect tab.screen() == loaded.screen()
  loaded.close()
}

fn open_with_signs(address: Str) -> BrowserTab {
  invent(open_tab("/"), "ING IGHT OUND")
  tab = open_tab(address)
  tab.press("escape")
  tab
}

test "whatever was open or typed, Back and Forward show just what loading the address shows" {
  set_time_limit(120s)
  tab = open_with_signs(addresses[each(0..addresses.size)])
  opener = openers[each(0..openers.size)]
  tab.click(css(".shelf a", text: "1"))
  tab.type("Invent a sign for", "SP")
  tab.click(opener)
  tab.back()
  expect_as_if_loaded(tab)
  tab.forward()
  expect_as_if_loaded(tab)
}

test "Back and Forward keep the steps that can be undone" {
  tab = open_tab("/?words=cat,bat")
  tab.click("Cancel")
  invent(tab, "IGHT")
  tab.click("Lesson 2: The counting house")
  tab.back()
  tab.click("Cancel")
  tab.press("ctrl+z")
  expect marks_drawn(tab) == 106
}
