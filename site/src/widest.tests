// The widest words that a lesson can have fit wherever the page shows them.
import test_tabs { BrowserTab, css }
import ./homework
import ./lessons
import ./play { invent, open_screen, set_homework }

with test_tabs

// Each has fourteen letters. The first two share thirteen, and the rest have little in common.
fn widest_words() -> List<Text> {
  ["WWWWWWWWWWWWWM", "WWWWWWWWWWWWWQ"] + List.filled_by(18, n => {
    letters = List.filled_by(14, at => "{Char(u8(65 + (at * (n + 1) + n * n) % 23))}")
    letters.join("")
  })
}

fn too_narrow(tab: BrowserTab) -> List<Text> {
  lessons.words_in("html .panel .big-brother dialog li h2 p")
    .filter(area => tab.count(css(area)) > 0 and tab.overflows_horizontally(css(area)))
}

test "nothing is cut off or runs into its neighbor, on a small phone or a wide screen" {
  set_time_limit(120s)
  words = widest_words()
  tab = open_screen("/?words={words.join(",")}", each(320, 360, 768, 1280), 740, is_still: true)
  tab.click("Ask an older pupil")
  expect too_narrow(tab) == []

  invent(tab, homework.set_lesson(words.join(" ")).answer.join(" "))
  tab.click("Hand it in")
  expect tab.texts(css(".read")) == words
  expect too_narrow(tab) == []
  tab.press("escape")

  tab.click("Flatten all")
  invent(tab, words[0])
  tab.type("Invent a sign for", words[0])
  tab.click("Reshape {words[0]}")
  expect too_narrow(tab) == []
  tab.press("escape")

  tab.click("The tablet house")
  expect tab.texts(css(".homework b")) == [words[..3].join(" ")] and too_narrow(tab) == []
  tab.press("escape")

  set_homework(tab, "W".repeat(40))
  expect too_narrow(tab) == []
}
