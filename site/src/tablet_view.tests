import test_tabs { css, open_tab }
import ./lessons { curriculum }
import ./play { invent, lift_last_wedge, open_screen }
import ./reader { read_tablet }

with test_tabs

test "the clay is ruled for exactly the marks that fit" {
  tab = open_tab("/?lesson=4")
  lines = (tab.attribute(css(".ruling:not(.gleam)"), "d") else "").split('M').list()

  // There's a line along the top, six rows of twelve marks, and a last row of six.
  expect lines[1..] == [
    "30 30h528", "30 80h528", "30 130h528", "30 180h528", "30 230h528", "30 280h528", "30 330h528",
    "30 380h264",
  ]
}

test "the last mark that fits is on the clay, and the last that spills is below it" {
  tab = open_tab("/")
  slab = tab.bounding_box(css(".slab"))
  (last_on, last_off) = (
    tab.bounding_box(css(".cell:nth-child(72) text")),
    tab.bounding_box(css(".cell:last-child text")),
  )
  expect last_on.x + last_on.width < slab.x + slab.width
    and last_on.y + last_on.height < slab.y + slab.height
  expect last_off.y > slab.y + slab.height
}

test "a sign has the same pigment on the tablet, in the lesson and in the list" {
  tab = open_tab("/")
  invent(tab, "IGHT ING")
  expect tab.count(css(".sign.pigment-0[data-run=IGHT]")) == 9
  expect tab.count(css(".sign.pigment-1[data-run=ING]")) == 9
  expect tab.count(css(".band.pigment-0")) == 5 and tab.count(css(".band.pigment-1")) == 4
  expect tab.texts(css(".taken.pigment-1")) == List.filled(8, Text("ING"))
  expect tab.name_of(css(".reshape .pigment-1")) == "the sign for ING"
}

test "the tablet is fired when it's handed in, and is soft again once it's changed" {
  tab = open_tab("/")
  invent(tab, "IGHT ING OUND")
  expect tab.count(css(".tablet.fired")) == 0
  tab.click("Hand it in")
  tab.click("Back to the tablet")
  expect tab.count(css(".tablet.fired")) == 1
  tab.click("Flatten ING")
  expect tab.count(css(".tablet.fired")) == 0
}

test "each lesson reads back from the drawn tablet, in plain letters and in the teacher's signs" {
  set_time_limit(120s)
  tab = open_screen("/", is_still: true)
  for lesson in curriculum {
    tab.visit("/?lesson={lesson.id}")
    plain = read_tablet(tab)
    expect plain.words == lesson.words and plain.signs.is_empty()
    expect plain.spilled == lesson.letter_count() - lesson.capacity
    invent(tab, lesson.answer.reversed().join(" "))
    signed = read_tablet(tab)
    expect signed.words == lesson.words and signed.signs.values().sorted() == lesson.answer.sorted()
    expect (signed.marks, signed.spilled) == (lesson.teachers_space(), 0)
  }
}

test "twelve signs are told apart by their wedges, on the clay and off it, and on a phone" {
  set_time_limit(120s)
  tab = open_screen("/?lesson=4", is_still: true)
  runs = lessons.words_in("TH OU RO GR ND ZZ OUT ANT OUGH ROUT ROUGH THROUGHOUT")
  invent(tab, runs.reversed().join(" "))
  for width in [1280, 360] {
    tab.resize(width, 740)
    clay = read_tablet(tab)
    expect clay.words == curriculum[3].words and clay.signs.values().sorted() == runs.sorted()
    expect clay.spilled > 0
    expect tab.texts(css(".count"))
      == ["{clay.marks} marks, and room for 78. {clay.spilled} too many"]
  }
}

test "the tablet still reads back as signs are flattened, reshaped and brought back" {
  set_time_limit(120s)
  tab = open_screen("/", is_still: true)
  invent(tab, "RING IN IGHT ING")
  lift_last_wedge(tab, "IGHT")
  tab.click("Flatten IN")
  invent(tab, "OUND")
  clay = read_tablet(tab)
  expect clay.words == curriculum[0].words and clay.marks == 67
  expect clay.signs.map((wedges, run) => "{run}: {wedges}") == [
    "ING: 1014 3032 3234",
    "RING: 0044 0242 0440 2024",
    "IGHT: 1212 3030",
    "OUND: 0030 0232 0434 4044",
  ]
  for _ in 0..2 { tab.click("Undo") }
  earlier = read_tablet(tab)
  expect earlier.words == curriculum[0].words
  expect earlier.signs.values() == ["IN", "ING", "RING", "IGHT"]
}

test "a double stroke ends the definitions, is free, and shows as two on the narrowest phone" {
  tab = open_screen("/", 320, 740, is_still: true)
  doubled = ".cell:has(.double)"
  expect tab.count(css(doubled)) == 0 and read_tablet(tab).marks == 106
  invent(tab, "IGHT")
  expect tab.texts(css(doubled)) == ["N"] and tab.count(css(".definition + {doubled}")) == 1
  clay = read_tablet(tab)
  expect clay.words[0] == "NIGHT" and clay.marks == 87
  [left, right] = tab.bounding_boxes(css("{doubled} .divider")) else panic("it isn't two strokes")
  expect not left.overlaps(right) and right.x - left.x >= 4.0
  tab.click("Undo")
  expect tab.count(css(doubled)) == 0
}
