// Dialogs can be read with large text, on a small screen.
import test_tabs { BoundingBox, BrowserTab, css }
import ./lessons { curriculum }
import ./play { invent }

with test_tabs

// A test can't set the browser's font size. But the page is measured in rems, so it's laid out as
// it is with the usual 16 pixels, on a screen that's smaller in proportion.
fn open_with_font(address: Str, font_size: Int, width: Int, height: Int) -> BrowserTab {
  tab = play.open_screen(address, width * 16 / font_size, height * 16 / font_size, true)
  tab.set_reduced_motion(true)
  tab
}

fn scroll_dialog(tab: BrowserTab, pixels: F64) { tab.scroll_by(css("dialog"), 0.0, pixels) }

fn is_within_sides(inner: BoundingBox, outer: BoundingBox) -> Bool {
  outer.x <= inner.x and inner.x + inner.width <= outer.x + outer.width
}

fn is_within(inner: BoundingBox, outer: BoundingBox) -> Bool {
  is_within_sides(inner, outer)
    and outer.y <= inner.y
    and inner.y + inner.height <= outer.y + outer.height
}

// Scrolls down the dialog, and says whether each match is at some time seen whole and clear of
// `cover`, along with enough others to make `together`.
fn is_each_seen(tab: BrowserTab, target: Str, together: Int = 1, cover: Str? = none) -> Bool {
  dialog = tab.bounding_box(css("dialog"))
  var seen = Set<Int>()
  scroll_dialog(tab, -9999.0)
  for _ in 0..40 {
    boxes = tab.bounding_boxes(target)
    covered = cover.map(covering => tab.bounding_box(covering))
    in_view = List
      .filled_by(boxes.size, at => at)
      .filter(at => is_within(boxes[at], dialog) and not (covered?.overlaps(boxes[at]) else false))
    if in_view.size >= together {
      for at in in_view { seen.add(at) }
    }

    if seen.size == boxes.size { return true }
    scroll_dialog(tab, 60.0)
  }

  false
}

test "with large text on a phone, the teacher's reading can be read, and a sign reshaped" {
  set_time_limit(120s)
  (width, height) = each((360, 640), (320, 568))
  tab = open_with_font("/", 24, width, height)
  invent(tab, "ING IGHT OUND")
  tab.click("Hand it in")
  expect tab.texts(css(".read")) == curriculum[0].words
  expect is_each_seen(tab, css(".read"), together: 3, cover: css(".outcome"))
  expect is_each_seen(tab, css("dialog b", text: "106 letters in 68 marks, and not one lost."))
  expect tab.texts(css("dialog footer > *")) == ["Back to the tablet", "Next lesson"]
  expect is_each_seen(tab, css("dialog footer > *"))
  tab.click("Back to the tablet")

  tab.click("Reshape ING")
  expect tab.count(css("dialog [role=button]")) == 25 and tab.count(css("dialog button")) == 4
  expect is_each_seen(tab, css("dialog :is(button, [role=button])"))
  expect not tab.overflows_horizontally(css("dialog"))
}
