// Undo and Redo stay under the finger that presses them.
import test_tabs { BoundingBox, BrowserTab, css, wait }
import ./play { invent, marks_drawn, open_screen, runs_listed }

with test_tabs

// Presses whatever is now in the middle of that part of the window. It then waits for as long as
// the page would take another press for half of a double one, and for the marks to stop gliding.
fn press_spot(tab: BrowserTab, spot: BoundingBox, is_touch: Bool) {
  body = tab.bounding_box(css("body"))
  (x, y) = (spot.x + spot.width / 2.0 - body.x, spot.y + spot.height / 2.0 - body.y)
  if is_touch {
    tab.finger_down(css("body"), x, y)
    tab.finger_up()
  } else {
    tab.point_at(css("body"), x, y)
    tab.pointer_down()
    tab.pointer_up()
  }

  wait(800ms)
}

fn scroll_down(tab: BrowserTab, pixels: F64) { tab.scroll_by(css("body"), 0.0, pixels) }

fn scroll_past_top_of_tablet(tab: BrowserTab) {
  scroll_down(tab, tab.bounding_box(css(".tablet")).y + 1.0)
  expect -2.0 < tab.bounding_box(css(".tablet")).y < 0.0
}

test "four presses on one spot take back four signs, and four more bring them back" {
  set_time_limit(120s)
  (width, height, is_touch) = each((390, 844, true), (320, 568, true), (700, 800, false))
  tab = open_screen("/", width, height, is_touch)
  invent(tab, "IGHT ING OUND RING")
  if each(true, false) { scroll_past_top_of_tablet(tab) } else { scroll_down(tab, -9999.0) }
  for (label, counts) in [("Undo", [68, 75, 87, 106]), ("Redo", [87, 75, 68, 67])] {
    spot = tab.bounding_box(label)
    for count in counts {
      press_spot(tab, spot, is_touch)
      expect marks_drawn(tab) == count and tab.count(css("dialog, .seal")) == 0
    }
  }
}

test "two taps on Undo don't leave a lesson that has been handed in" {
  set_time_limit(120s)
  tab = open_screen("/", 390, 844, true)
  invent(tab, "IGHT ING OUND RING")
  tab.click("Hand it in")
  tab.click("Back to the tablet")
  scroll_past_top_of_tablet(tab)
  spot = tab.bounding_box("Undo")
  for _ in 0..2 { press_spot(tab, spot, true) }
  expect play.title(tab) == "Night and morning" and runs_listed(tab) == ["ING", "IGHT"]
  expect marks_drawn(tab) == 75 and tab.count(css(".shelf .seal.masterly")) == 1
}
