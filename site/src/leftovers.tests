// Nothing that was opened, asked or pointed at stays on the page once what it was about has gone.
import test_tabs { BrowserTab, css, open_tab }
import ./play { invent, set_homework }

with test_tabs

type Begun = reshaping | reading | hint | pointing
type Upheaval = other_lesson | other_signs | flattened_and_back

// Two lessons add a word each to these, so that the same signs fit both on the clay.
const shared_words =
  "NIGHT,LIGHT,BRIGHT,SIGHT,SING,RING,BRING,WING,ROUND,SOUND,HOUND,A,B,C,D,E,F,G,H"

fn begin(tab: BrowserTab, begun: Begun) {
  match begun {
    :reshaping => tab.click("Reshape IGHT")
    :reading => tab.click("Hand it in")
    :hint => tab.click("Ask an older pupil")
    :pointing => tab.hover("Flatten IGHT")
  }
}

fn leftovers(tab: BrowserTab) -> Int { tab.count(css("dialog, .speech, .lit")) }

test "nothing is left over from another lesson or from other signs" {
  set_time_limit(120s)
  (tab, other) = (open_tab("/?words={shared_words},I"), open_tab("/?words={shared_words},J"))
  invent(tab, "ING OUND IGHT")
  invent(other, "ING OUND IGHT")
  set_homework(tab, "{shared_words},J")
  expect leftovers(tab) == 0
  begun = Begun.all[each(0..Begun.all.size)]
  begin(tab, begun)
  expect leftovers(tab) > 0

  match Upheaval.all[each(0..Upheaval.all.size)] {
    :other_lesson => tab.back()
    :other_signs => {
      invent(other, "IGH")
      other.click("Flatten IGHT")
    }
    :flattened_and_back => for label in ["Flatten IGHT", "Undo"] { other.click(label) }
  }

  // A real pointer may now be resting on a sign, which is then rightly lit.
  expect tab.count(css("dialog, .speech")) == 0
  tab.hover(css("h1"))
  expect leftovers(tab) == 0
}
