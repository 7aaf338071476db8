// Drawings where they're awkward: beside a sign that looks the same, between tabs, and in storage.
import test_tabs { css, open_tab }
import ./play { invent, marks_drawn, reshape, runs_listed, shape_listed, shape_offered }
import ./samples { exercise, hook, post, roof }
import ./shapes { stock }

with test_tabs

fn text_of(kept: [(Str, Shape)]) -> Text {
  json.encode(Drawings { by_run: Map.of(kept, ((run, shape)) => (Text(run), copy shape)) })
}

test "a drawing that another sign has gives way to stock wedges, and is still remembered" {
  set_time_limit(120s)
  tab = open_tab("/")
  invent(tab, "IGHT")
  reshape(tab, "IGHT", post)
  tab.click("Flatten IGHT")
  invent(tab, "ING")
  reshape(tab, "ING", post)
  expect shape_offered(tab, "IGHT") == stock[1]
  tab.click("Invent")
  expect shape_listed(tab, "IGHT") == stock[1]
    and shape_listed(tab, "ING") == post
    and marks_drawn(tab) == 75
  tab.click("Flatten all")
  invent(tab, "IGHT ING")
  expect shape_listed(tab, "IGHT") == post and shape_listed(tab, "ING") == stock[1]
}

test "a stock shape that was kept replaces a drawing, but isn't given to another pigment" {
  set_time_limit(120s)
  tab = open_tab("/")
  tab.store(:local, "drawings", text_of([("IGHT", post)]))
  invent(tab, "ING IGHT")
  reshape(tab, "IGHT", stock[1])
  tab.click("Flatten all")
  expect shape_offered(tab, "IGHT") == stock[0]
  invent(tab, "IGHT ING")
  expect shape_listed(tab, "IGHT") == stock[0] and shape_listed(tab, "ING") == stock[1]
}

test "homework uses drawings too, and they change no seal" {
  set_time_limit(120s)
  lesson = exercise("easy-2")
  (drawn, plain) = (open_tab("/"), open_tab("/", browser: "friend"))
  drawn.store(:local, "drawings", text_of(lesson.answer.map(run => (run[..], copy post))))
  for tab in [drawn, plain] {
    tab.visit("/?words={lesson.words.join(",")}")
    invent(tab, lesson.answer.join(" "))
    tab.click("Hand it in")
    expect marks_drawn(tab) == 93
  }

  expect drawn.texts(css(".judgment")) == plain.texts(css(".judgment"))
  drawn.click("Back to the tablet")
  expect shape_listed(drawn, lesson.answer[0]) == post
    and shape_listed(drawn, lesson.answer[1]) == stock[1]
}

test "the picture and the offer to forget follow what another tab does" {
  set_time_limit(120s)
  (first, second) = (open_tab("/"), open_tab("/?lesson=2"))
  invent(first, "IGHT")
  invent(second, "IGHT")
  second.click("Reshape IGHT")
  reshape(first, "IGHT", post)
  first.click("Flatten IGHT")
  expect shape_offered(first, "IGHT") == post
  second.click("Forget my drawing")
  first.click("Invent")
  expect shape_listed(first, "IGHT") == stock[0] and shape_listed(second, "IGHT") == stock[0]

  // Neither has touched the other's signs, so each can still undo its own.
  expect first.is_enabled("Undo") and second.is_enabled("Undo")
}

test "a tab that slept through a change of drawing gives the sign the picture that it showed" {
  set_time_limit(120s)
  (with_post, with_roof, empty) =
    (text_of([("IGHT", post)]), text_of([("IGHT", roof)]), text_of([]))
  (before, after) = each((with_post, with_roof), (with_post, empty), (empty, with_roof))
  tab = open_tab("/")
  tab.store(:local, "drawings", before)
  shown = shape_offered(tab, "IGHT")
  expect shown == if before == empty { stock[0] } else { post }
  tab.store(:local, "drawings", after, is_heard: false)
  tab.click("Invent")
  expect shape_listed(tab, "IGHT") == shown and tab.stored(:local, "drawings") == after
}

test "a tab that slept through another's sign doesn't make a twin of it" {
  set_time_limit(120s)
  tab = open_tab("/")
  tab.store(:local, "drawings", text_of([("IGHT", post)]))
  expect shape_offered(tab, "IGHT") == post
  theirs = `{"run":"ING","pigment":0,"own_shape":` + json.encode(post) + "}"
  tab.store(
    :local,
    "satchel",
    `{"work":{"1":{"list":{"signs":[` + theirs + "]}}}}",
    is_heard: false,
  )
  tab.click("Invent")
  expect shape_listed(tab, "ING") == post and shape_listed(tab, "IGHT") == stock[1]
}

test "keeping and forgetting build on another tab's drawings, whether or not this tab heard" {
  set_time_limit(120s)
  tab = open_tab("/")
  invent(tab, "ING")
  reshape(tab, "ING", post)
  tab.click("Reshape ING")
  theirs = text_of([("ING", roof), ("OUND", hook)])
  tab.store(:local, "drawings", theirs, is_heard: each(true, false))
  label = each("Keep this shape", "Forget my drawing")
  tab.click(label)
  tab.reload()
  tab.click("Flatten ING")
  expect shape_offered(tab, "OUND") == hook
  expect shape_offered(tab, "ING") == if label == "Keep this shape" { post } else { stock[0] }
}

test "a damaged drawing gives stock wedges, and spares the others" {
  set_time_limit(120s)
  nine = json.encode(stock[0] + stock[7] + stock[8])
  damaged = each("7", "null", "[]", `[{"head":{"x":5,"y":0},"tail":{"x":0,"y":0}}]`, nine)
  tab = open_tab("/")
  tab.store(
    :local,
    "drawings",
    `{"by_run":{"ING":` + damaged + `,"IGHT":` + json.encode(post) + "}}",
  )
  invent(tab, "ING OUND")
  reshape(tab, "OUND", hook)
  tab.reload()
  expect shape_listed(tab, "ING") == stock[0] and shape_offered(tab, "IGHT") == post
}

test "drawings that can't be read at all cost no signs, and are set aside whole" {
  set_time_limit(120s)
  tab = open_tab("/")
  invent(tab, "ING")
  text = each(`{"by_run":{"IGHT":[`, `{"by_run":[1]}`)
  tab.store(:local, "drawings", text)
  tab.reload()
  expect runs_listed(tab) == ["ING"] and shape_offered(tab, "IGHT") == stock[1]
  reshape(tab, "ING", hook)
  expect tab.stored(:local, "drawings.unread") == text
}

test "a drawing lasts for the visit when nothing can be saved" {
  set_time_limit(120s)
  tab = open_tab("/")
  tab.set_storage_full(true)
  invent(tab, "IGHT")
  reshape(tab, "IGHT", post)
  tab.click("Lesson 2: The counting house")
  expect shape_offered(tab, "IGHT") == post
}
