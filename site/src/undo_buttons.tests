// Undo and Redo stay under the finger that presses them.
import test_tabs { BoundingBox, BrowserTab, css, wait }
import ./play { invent, marks_drawn, open_screen, runs_listed, title }

with test_tabs

// Presses whatever is now in the middle of that part of the window. It then waits for as long as
// the page would take another press for half of a double one, and for the marks to stop gliding.
fn press_spot(tab: BrowserTab, spot: BoundingBox, is_touch: Bool) {
  body = tab.bounding_box(css("body"))
  (x, y) = (spot.x + spot.width / 2.0 - body.x, spot.y + spot.height / 2.0 - body.y)
  if is_touch {
    tab.finger_down(css("body"), x, y)
    tab.finger_up()
  } else {
    tab.point_at(css("body"), x, y)
    tab.pointer_down()
    tab.pointer_up()
  }

  wait(800ms)
}

fn scroll_down(tab: BrowserTab, pixels: F64) { tab.scroll_by(css("body"), 0.0, pixels) }

fn scroll_past_top_of_tablet(tab: BrowserTab) {
  scroll_down(tab, tab.bounding_box(css(".tablet")).y + 1.0)
  expect -2.0 < tab.bounding_box(css(".tablet")).y < 0.0
}

test "four presses on one spot take back four signs, and four more bring them back" {
  set_time_limit(120s)
  (width, height, is_touch) = each((390, 844, true), (320, 568, true), (700, 800, false))
  tab = open_screen("/", width, height, is_touch: is_touch)
  invent(tab, "IGHT ING OUND RING")
  if each(true, false) { scroll_past_top_of_tablet(tab) } else { scroll_down(tab, -9999.0) }
  for (label, counts) in [("Undo", [68, 75, 87, 106]), ("Redo", [87, 75, 68, 67])] {
    spot = tab.bounding_box(label)
    for count in counts {
      press_spot(tab, spot, is_touch)
      expect marks_drawn(tab) == count and tab.count(css("dialog, .seal")) == 0
    }
  }
}

test "two taps on Undo don't leave a lesson that has been handed in" {
  set_time_limit(120s)
  tab = open_screen("/", 390, 844, is_touch: true)
  invent(tab, "IGHT ING OUND RING")
  tab.click("Hand it in")
  tab.click("Back to the tablet")
  scroll_past_top_of_tablet(tab)
  spot = tab.bounding_box("Undo")
  for _ in 0..2 { press_spot(tab, spot, true) }
  expect title(tab) == "Night and morning" and runs_listed(tab) == ["ING", "IGHT"]
  expect marks_drawn(tab) == 75 and tab.count(css(".shelf .seal.gold")) == 1
}

// Small and large phones, one with large text, one on its side, tablets, and windows that are
// narrow, low, or taller than the page.
const screens: List<(Int, Int, Bool)> = [
  (213, 379, true), (320, 568, true), (430, 932, true), (700, 1800, false), (844, 390, true),
  (800, 600, false), (1024, 1366, true), (1100, 400, false), (1280, 720, false),
]

// Scrolls that share of the way down the page, and then back as far as it takes to show Undo.
fn scroll_to_share(tab: BrowserTab, share: F64, window_height: Int) {
  page = tab.bounding_box(css("html"))
  scroll_down(tab, share * (page.height - F64(window_height)) + page.y)
  for _ in 0..50 {
    undo = tab.bounding_box("Undo")
    overhang = undo.y + undo.height - F64(window_height)
    if undo.y >= 0.0 and overhang <= 0.0 { return }
    scroll_down(tab, if undo.y < 0.0 { undo.y - 1.0 } else { overhang + 1.0 })
  }

  panic("Undo can't be scrolled into view")
}

// The steps change the height of all that they can: the tablet, the list, the place for handing in,
// and the forecast for the letters in the box. Some presses come after the last step.
test "neither button moves when it's pressed, on any screen, however far that's scrolled" {
  set_time_limit(240s)
  (width, height, is_touch) = screens[each(0..screens.size)]
  tab = open_screen("/", width, height, is_touch: is_touch)
  tab.set_frame_rate(5)
  invent(tab, "IGHT ING OUND ZZZZZZZZZZZZZZ YYYYYYYYYYYYYY XXXXXXXXXXXXXX")
  tab.click("Flatten all")
  tab.type("Invent a sign for", "XXXXXXXXXXXXXX")
  for share in [1.0, 0.0, 0.4] {
    for (label, counts) in [
      ("Undo", [113, 98, 83, 68]),
      ("Undo", [75, 87, 106, 106]),
      ("Redo", [87, 75, 68, 83, 98, 113]),
      ("Redo", [106, 106]),
    ] {
      scroll_to_share(tab, share, height)
      spot = tab.bounding_box(label)
      for count in counts {
        press_spot(tab, spot, is_touch)
        now = tab.bounding_box(label)
        expect (now.x - spot.x).abs() <= 1.0 and (now.y - spot.y).abs() <= 1.0
        expect marks_drawn(tab) == count
      }
    }
  }
}

test "on a phone they're always in view, and cover neither the letters box nor Invent" {
  set_time_limit(120s)
  (width, height) = each((213, 379), (320, 568), (390, 844))
  tab = open_screen("/", width, height, is_touch: true)
  invent(tab, "IGHT UNDERSTANDING")
  tab.type("Invent a sign for", "OUND")
  for pixels in [-9999.0, 300.0, 9999.0] {
    scroll_down(tab, pixels)
    buttons = tab.bounding_box(css(".undo-buttons"))
    expect buttons.x + buttons.width <= F64(width) and buttons.y + buttons.height <= F64(height)
    expect not tab.overflows_horizontally(css("html"))
    if pixels > 0.0 { expect not buttons.overlaps(tab.bounding_box(css(".entry"))) }
  }
}

test "a tap leaves the cursor in the letters box, so that a phone's keyboard stays up" {
  tab = open_screen("/", 390, 844, is_touch: true)
  invent(tab, "IGHT")
  tab.focus("Invent a sign for")
  spot = tab.bounding_box("Undo")
  for _ in 0..2 { press_spot(tab, spot, true) }
  expect marks_drawn(tab) == 106 and tab.is_focused("Invent a sign for")
}

test "the room that was held for Undo is given back at the next move" {
  tab = open_screen("/", 1280, 400)
  invent(tab, "IGHT")
  height = tab.bounding_box(css(".desk")).height
  tab.click("Flatten all")
  invent(tab, "ZZZZZZZZZZZZZZ YYYYYYYYYYYYYY")
  for _ in 0..2 { tab.click("Undo") }
  expect tab.bounding_box(css(".desk")).height > height
  invent(tab, "IGHT")
  expect tab.bounding_box(css(".desk")).height == height
}
