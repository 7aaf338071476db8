import test_tabs { css, open_tab, role }
import ./play { click_beside_dialog, invent, marks_drawn, runs_listed, set_homework }
import ./samples { ears }

with test_tabs

// These have 81 letters. The only sign worth having is TEEN, which saves 7 * 3 - 5 of them.
const teens = "thirteen fourteen fifteen sixteen seventeen eighteen nineteen a b c d e f g h i j k l mnopqrstuvwxyz"

test "homework can be set, played, and sent to a friend" {
  tab = open_tab("/")
  expect set_homework(tab, teens) == "20 of 20 words"
  expect tab.texts(css(".count")) == ["81 marks, and room for 67. 14 too many"]
  invent(tab, "TEEN")
  tab.click("Hand it in")
  expect tab.texts(css(".read")).join(" ") == teens.upper_ascii()
    and not tab.is_visible("Next lesson")
  friend = open_tab(tab.address(), browser: "friend")
  expect friend.texts(css(".count")) == ["81 marks, and room for 67. 14 too many"]
}

test "the latest homework is offered again, and still has its signs" {
  tab = open_tab("/")
  set_homework(tab, teens)
  invent(tab, "TEEN")
  tab.visit("/?lesson=3")
  tab.click("Set your own homework")
  tab.click("Cut the clay")
  expect marks_drawn(tab) == 65
}

test "a mistake is explained, and what was typed is kept" {
  tab = open_tab("/")
  set_homework(tab, "ring, sing")
  expect tab.texts(role(:alert)) == ["A lesson has 20 words, and this has 2."]
  expect tab.value("Your words") == "ring, sing"
  tab.click("Cancel")
  expect marks_drawn(tab) == 106
}

test "a stray click beside the form doesn't lose the words, and Escape still cancels it" {
  tab = open_tab("/")
  tab.click("Set your own homework")
  tab.type("Your words", teens)
  click_beside_dialog(tab)
  expect tab.count(css("dialog")) == 1 and tab.value("Your words") == teens
  tab.press("escape")
  expect tab.count(css("dialog")) == 0
}

test "each other kind of mistake has its own explanation" {
  tab = open_tab("/")
  for (words, explanation) in [
    ("ring don't", "“don't” has something in it besides the letters A to Z."),
    ("ring characteristics", "CHARACTERISTICS has more than 14 letters."),
    ("ring sing RING", "RING is there twice."),
    (
      "a b c d e f g h i j k l m n o p q r s t",
      "No sign would save anything. Try words that have more in common.",
    ),
  ] {
    set_homework(tab, words)
    expect tab.texts(role(:alert)) == [explanation]
  }
}

test "the first mistake is the one that's named, until the words are changed" {
  tab = open_tab("/")
  for (words, explanation) in [
    ("ring 4x characteristics ring", "“4x” has something in it besides the letters A to Z."),
    ("ring RING 4x", "RING is there twice."),
    (
      "ABABABABABABABABABABABABABABABABABABABAB",
      "ABABABABABABABABABABABABABABAB has more than 14 letters.",
    ),
  ] {
    set_homework(tab, words)
    expect tab.texts(role(:alert)) == [explanation]
    tab.type("Your words", "ring sing")
    expect tab.count(role(:alert)) == 0 and tab.is_visible("2 of 20 words")
  }
}

test "words that are pasted with any kind of space between them are the same homework" {
  set_time_limit(120s)
  tab = open_tab("/")
  expect set_homework(tab, ears.join("\u{a0}"), is_pasted: true) == "20 of 20 words"
  expect tab.texts(css(".count, .teacher"))
    == ["92 marks, and room for 58. 34 too many", "Teacher’s best 54"]
  invent(tab, "EAR")
  address = tab.address()
  for gap in [" ", ",\u{a0}", "\u{202f}", "\u{3000}"] {
    expect set_homework(tab, ears.join(gap), is_pasted: true) == "20 of 20 words"
    expect tab.address() == address and runs_listed(tab) == ["EAR"] and marks_drawn(tab) == 56
  }

  tab.visit("/?words={ears.join("%C2%A0")}")
  expect tab.count(css("dialog")) == 0 and marks_drawn(tab) == 56
  tab.click("The tablet house")
  expect tab.texts(css(".homework b")) == ["HEAR HEARD HEART"]
}

test "among non-breaking spaces, a word with an accent is still refused, and is named by itself" {
  tab = open_tab("/")
  expect set_homework(tab, ears.join("\u{a0}").replace("PEARL", "CAFÉ"), is_pasted: true)
    == "20 of 20 words"
  expect tab.texts(role(:alert)) == ["“CAFÉ” has something in it besides the letters A to Z."]
}
