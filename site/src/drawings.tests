// A shape that's kept is remembered for its letters, wherever they're next invented.
import test_tabs { BrowserTab, css, open_tab }
import ./play {
  draw, invent, marks_drawn, open_screen, reshape, runs_listed, shape_in, shape_listed,
  shape_offered,
}
import ./reader { read_each, read_tablet, shapes_in }
import ./samples { exercise, hook, post, roof, saved_drawings }
import ./shapes { stock }

with test_tabs

// Keeps the post for IGHT in lesson 1, and then invents IGHT in Easy 2.
fn carry_post_to_easy_2(tab: BrowserTab) {
  invent(tab, "IGHT")
  expect marks_drawn(tab) == 87
  reshape(tab, "IGHT", post)
  tab.visit("/?exercise=easy-2")
  expect shape_offered(tab, "IGHT") == post
  tab.click("Invent")
  expect marks_drawn(tab) == 106
}

test "a sign starts with the drawing that was kept in another lesson, and one Undo takes it back" {
  set_time_limit(120s)
  tab = open_screen("/", is_still: true)
  carry_post_to_easy_2(tab)
  expect shape_listed(tab, "IGHT") == post
  expect shapes_in(tab, ".marks") == List.filled(14, reader.Ink.sign("2024"))
  tab.click("Undo")
  expect runs_listed(tab).is_empty() and marks_drawn(tab) == 140
  tab.click("Redo")
  expect shape_listed(tab, "IGHT") == post
  tab.reload()
  expect shape_listed(tab, "IGHT") == post
}

test "a tab that was already open uses the drawing, for exactly those letters" {
  set_time_limit(120s)
  second = open_screen("/?exercise=easy-3", is_still: true)
  carry_post_to_easy_2(open_tab("/"))
  invent(second, "SUN IGHT LIGHT")
  expect marks_drawn(second) == 101
  expect ["SUN", "IGHT", "LIGHT"].map(run => shape_listed(second, run))
    == [stock[0], post, stock[2]]
  expect second.name_of(css(".reshape .pigment-1")) == "the sign for IGHT"
  expect shape_in(second, ".spelled") == post
  expect read_each(second, ".spelled", read_tablet(second).signs) == ["LIGHT"]
}

test "a later drawing replaces the earlier, but not in signs that exist or that Undo brings back" {
  set_time_limit(120s)
  tab = open_tab("/")
  carry_post_to_easy_2(tab)
  reshape(tab, "IGHT", roof)
  tab.visit("/")
  expect shape_listed(tab, "IGHT") == post
  tab.click("Flatten IGHT")
  invent(tab, "IGHT")
  expect shape_listed(tab, "IGHT") == roof and marks_drawn(tab) == 87
  for _ in 0..2 { tab.click("Undo") }
  expect shape_listed(tab, "IGHT") == post
  tab.visit("/?exercise=easy-3")
  invent(tab, "IGHT")
  expect shape_listed(tab, "IGHT") == roof
}

test "Cancel remembers nothing, and neither Undo nor flattening forgets" {
  set_time_limit(120s)
  tab = open_tab("/")
  invent(tab, "ING")
  draw(tab, "ING", hook)
  tab.click("Cancel")
  tab.visit("/?exercise=easy-8")
  invent(tab, "ING")
  expect shape_listed(tab, "ING") == stock[0] and marks_drawn(tab) == 108
  tab.click("Flatten ING")
  tab.visit("/")
  reshape(tab, "ING", hook)
  tab.click("Undo")
  expect shape_listed(tab, "ING") == stock[0]
  tab.click("Flatten all")
  tab.reload()
  tab.visit("/?exercise=easy-8")
  invent(tab, "ING")
  expect shape_listed(tab, "ING") == hook and marks_drawn(tab) == 108
}

fn is_forgetting_offered(tab: BrowserTab, run: Str) -> Bool {
  tab.click("Reshape {run}")
  is_offered = tab.is_visible("Forget my drawing")
  tab.click("Cancel")
  is_offered
}

test "forgetting a drawing closes the dialog, and changes no sign" {
  set_time_limit(120s)
  tab = open_tab("/")
  carry_post_to_easy_2(tab)
  tab.click("Reshape IGHT")
  tab.click("Forget my drawing")
  expect tab.count(css("dialog")) == 0 and shape_listed(tab, "IGHT") == post
  expect not is_forgetting_offered(tab, "IGHT")
  tab.visit("/")
  expect shape_listed(tab, "IGHT") == post and not is_forgetting_offered(tab, "IGHT")
  tab.reload()
  tab.visit("/?exercise=easy-3")
  invent(tab, "IGHT")
  expect shape_listed(tab, "IGHT") == stock[0]
}

test "forgetting goes by the letters and not the sign's shape, and Undo doesn't take it back" {
  set_time_limit(120s)
  tab = open_tab("/")
  invent(tab, "ING IGHT OUND")
  reshape(tab, "IGHT", post)
  reshape(tab, "ING", hook)
  tab.click("Undo")
  expect ["ING", "IGHT", "OUND"].map(run => is_forgetting_offered(tab, run)) == [true, true, false]
  draw(tab, "ING", roof)
  tab.click("Forget my drawing")
  expect shape_listed(tab, "ING") == stock[0]
  tab.click("Redo")
  expect shape_listed(tab, "ING") == hook
  tab.click("Undo")
  expect ["ING", "IGHT"].map(run => is_forgetting_offered(tab, run)) == [false, true]
}

test "a drawing that another sign has gives way to stock wedges, and is still remembered" {
  set_time_limit(120s)
  tab = open_tab("/")
  invent(tab, "IGHT")
  reshape(tab, "IGHT", post)
  tab.click("Flatten IGHT")
  invent(tab, "ING")
  reshape(tab, "ING", post)
  expect shape_offered(tab, "IGHT") == stock[1]
  tab.click("Invent")
  expect shape_listed(tab, "IGHT") == stock[1]
    and shape_listed(tab, "ING") == post
    and marks_drawn(tab) == 75
  tab.click("Flatten all")
  invent(tab, "IGHT ING")
  expect shape_listed(tab, "IGHT") == post and shape_listed(tab, "ING") == stock[1]
}

test "a stock shape that was kept replaces a drawing, but isn't given to another pigment" {
  set_time_limit(120s)
  tab = open_tab("/")
  tab.store(:local, "drawings", saved_drawings([("IGHT", post)]))
  invent(tab, "ING IGHT")
  reshape(tab, "IGHT", stock[1])
  tab.click("Flatten all")
  expect shape_offered(tab, "IGHT") == stock[0]
  invent(tab, "IGHT ING")
  expect shape_listed(tab, "IGHT") == stock[0] and shape_listed(tab, "ING") == stock[1]
}

test "homework uses drawings too, and they change no seal" {
  set_time_limit(120s)
  lesson = exercise("easy-2")
  (drawn, plain) = (open_tab("/"), open_tab("/", browser: "friend"))
  drawn.store(:local, "drawings", saved_drawings(lesson.answer.map(run => (run[..], copy post))))
  for tab in [drawn, plain] {
    tab.visit("/?words={lesson.words.join(",")}")
    invent(tab, lesson.answer.join(" "))
    tab.click("Hand it in")
    expect marks_drawn(tab) == 93
  }

  expect drawn.texts(css(".judgment")) == plain.texts(css(".judgment"))
  drawn.click("Back to the tablet")
  expect shape_listed(drawn, lesson.answer[0]) == post
    and shape_listed(drawn, lesson.answer[1]) == stock[1]
}
