// Dialogs can be read with large text, on a small screen.
import test_tabs { BoundingBox, BrowserTab, css }
import ./lessons { curriculum }
import ./play { invent, open_screen }

with test_tabs

fn scroll_dialog(tab: BrowserTab, pixels: F64) { tab.scroll_by(css("dialog"), 0.0, pixels) }

fn is_within_sides(inner: BoundingBox, outer: BoundingBox) -> Bool {
  outer.x <= inner.x and inner.x + inner.width <= outer.x + outer.width
}

fn is_within(inner: BoundingBox, outer: BoundingBox) -> Bool {
  is_within_sides(inner, outer)
    and outer.y <= inner.y
    and inner.y + inner.height <= outer.y + outer.height
}

// Scrolls down the dialog, and says whether each match is at some time seen whole and clear of
// `cover`, along with enough others to make `together`.
fn is_each_seen(tab: BrowserTab, target: Str, together: Int = 1, cover: Str? = none) -> Bool {
  dialog = tab.bounding_box(css("dialog"))
  var seen = Set<Int>()
  scroll_dialog(tab, -9999.0)
  for _ in 0..40 {
    boxes = tab.bounding_boxes(target)
    covered = cover.map(covering => tab.bounding_box(covering))
    in_view = List
      .filled_by(boxes.size, at => at)
      .filter(at => is_within(boxes[at], dialog) and not (covered?.overlaps(boxes[at]) else false))
    if in_view.size >= together {
      for at in in_view { seen.add(at) }
    }

    if seen.size == boxes.size { return true }
    scroll_dialog(tab, 60.0)
  }

  false
}

test "with large text on a phone, the teacher's reading can be read, and a sign reshaped" {
  set_time_limit(120s)
  (width, height) = each((360, 640), (320, 568))
  tab = open_screen("/", width, height, font_size: 24, is_touch: true, is_still: true)
  invent(tab, "ING IGHT OUND")
  tab.click("Hand it in")
  expect tab.texts(css(".read")) == curriculum[0].words
  expect is_each_seen(tab, css(".read"), together: 3, cover: css(".outcome"))
  expect is_each_seen(tab, css("dialog b", text: "106 letters in 68 marks, and not one lost."))
  expect tab.texts(css("dialog footer > *")) == ["Back to the tablet", "Next lesson"]
  expect is_each_seen(tab, css("dialog footer > *"))
  tab.click("Back to the tablet")

  tab.click("Reshape ING")
  expect tab.count(css("dialog [role=button]")) == 25 and tab.count(css("dialog button")) == 4
  expect is_each_seen(tab, css("dialog :is(button, [role=button])"))
  expect not tab.overflows_horizontally(css("dialog"))
}

// How much of the dialog's height is taken by parts that stay in place as it's scrolled.
fn height_in_place(tab: BrowserTab, dialog: BoundingBox) -> Int {
  scroll_dialog(tab, -9999.0)
  scroll_dialog(tab, 40.0)
  before = tab.bounding_boxes(css("dialog *"))
  scroll_dialog(tab, 10.0)
  after = tab.bounding_boxes(css("dialog *"))
  if before == after { return 0 }
  still = before.filter(box => after.has(box))
  rows = List.filled_by(dialog.height.to_int_clamped(0, 9999), row => dialog.y + F64(row))
  rows.count(y => still.any(box => box.y <= y < box.y + box.height))
}

fn expect_readable(tab: BrowserTab) {
  (dialog, page) = (tab.bounding_box(css("dialog")), tab.bounding_box(css("html")))
  expect is_within_sides(dialog, page) and dialog.y >= 0.0
  expect not tab.overflows_horizontally(css("html, dialog, dialog :is(h2, p, button, footer > *)"))
  in_place = F64(height_in_place(tab, dialog))
  expect in_place <= dialog.height / 2.0
  controls = tab.bounding_boxes(css("dialog :is(button, a, [role=button])"))
  expect controls.all(box => box.height <= dialog.height - in_place)

  // No part lies where scrolling up and down can't reach it.
  parts = css("dialog :is(h2, p, b, small, span, button, a, textarea, [role=button])")
  scroll_dialog(tab, -9999.0)
  expect tab.bounding_boxes(parts).all(box => is_within_sides(box, dialog) and box.y >= dialog.y)
  scroll_dialog(tab, 9999.0)
  expect tab.bounding_boxes(parts).all(box => box.y + box.height <= dialog.y + dialog.height)
}

const long_words =
  "RECOMMENDATION,ACCOMMODATION,WWWWWWWWWWWWWW,NATION,STATION," + "A,B,C,D,E,F,G,H,I,J,K,L,M,N,O"

// Each is a font size, a width and a height.
const screens: List<(Int, Int, Int)> = [
  (24, 320, 568), (24, 390, 844), (24, 320, 1000), (24, 568, 568), (24, 1280, 568), (20, 320, 568),
  (20, 400, 700), (16, 320, 568), (16, 544, 568),
]

test "every dialog can be read by scrolling up and down, and at most half of it stays in place" {
  set_time_limit(240s)
  (font_size, width, height) = screens[each(0..screens.size)]
  tab = open_screen("/", width, height, font_size: font_size, is_touch: true, is_still: true)
  invent(tab, "ING IGHT OUND")
  for label in ["How to play", "Hand it in", "The tablet house", "Set your own homework"] {
    tab.click(label)
    expect_readable(tab)
    tab.press("escape")
  }

  // These are the same dialogs with the most in them, and reshaping with a drawing to forget.
  tab.visit("/?words={long_words}")
  invent(tab, "ATION COMM WWWW")
  for label in ["Hand it in", "The tablet house"] {
    tab.click(label)
    expect_readable(tab)
    tab.press("escape")
  }

  invent(tab, "WWWWWWWWWWWWWW")
  for label in ["Reshape WWWWWWWWWWWWWW", "Keep this shape", "Reshape WWWWWWWWWWWWWW"] {
    tab.press_in(label, "enter")
  }

  expect_readable(tab)
  tab.visit("/?words={long_words},{"W".repeat(40)}")
  expect_readable(tab)
}

test "no word of the help's examples is broken between lines" {
  tab = open_screen("/", 320, 568, font_size: each(16, 24), is_touch: true, is_still: true)
  tab.click("How to play")
  marks = tab.bounding_boxes(css(".example :is(.head, .definition, .word)"))
  firsts = tab.bounding_boxes(css(".example .first"))
  expect (marks.size, firsts.size) == (32, 9)
  for at in 1..marks.size {
    expect marks[at].x > marks[at - 1].x or firsts.has(marks[at])
  }
}
