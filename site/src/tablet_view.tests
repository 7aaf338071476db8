import test_tabs { css, open_tab }
import ./play { invent }

with test_tabs

test "the clay is ruled for exactly the marks that fit" {
  tab = open_tab("/?lesson=4")
  lines = (tab.attribute(css(".ruling:not(.gleam)"), "d") else "").split('M').list()

  // There's a line along the top, six rows of twelve marks, and a last row of six.
  expect lines[1..] == [
    "30 30h528", "30 80h528", "30 130h528", "30 180h528", "30 230h528", "30 280h528", "30 330h528",
    "30 380h264",
  ]
}

test "the last mark that fits is on the clay, and the last that spills is below it" {
  tab = open_tab("/")
  slab = tab.bounding_box(css(".slab"))
  (last_on, last_off) = (
    tab.bounding_box(css(".cell:nth-child(72) text")),
    tab.bounding_box(css(".cell:last-child text")),
  )
  expect last_on.x + last_on.width < slab.x + slab.width
    and last_on.y + last_on.height < slab.y + slab.height
  expect last_off.y > slab.y + slab.height
}

test "a sign has the same pigment on the tablet, in the lesson and in the list" {
  tab = open_tab("/")
  invent(tab, "IGHT ING")
  expect tab.count(css(".sign.pigment-0[data-run=IGHT]")) == 9
  expect tab.count(css(".sign.pigment-1[data-run=ING]")) == 9
  expect tab.count(css(".band.pigment-0")) == 5 and tab.count(css(".band.pigment-1")) == 4
  expect tab.texts(css(".taken.pigment-1")) == List.filled(8, Text("ING"))
  expect tab.name_of(css(".recut .pigment-1")) == "the sign for ING"
}

test "the tablet is fired when it's handed in, and is soft again once it's changed" {
  tab = open_tab("/")
  invent(tab, "IGHT ING OUND")
  expect tab.count(css(".tablet.fired")) == 0
  tab.click("Hand it in")
  tab.click("Back to the tablet")
  expect tab.count(css(".tablet.fired")) == 1
  tab.click("Flatten ING")
  expect tab.count(css(".tablet.fired")) == 0
}
