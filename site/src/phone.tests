// What's in view on a phone, and in what order. Larger fonts are in large_text.tests.
import test_tabs { css }
import ./exercises
import ./play { are_stacked, invent, open_screen }

with test_tabs

test "the page fits a phone, where the stylus stays in reach" {
  tab = open_screen("/?lesson=5", 360, 740)
  invent(tab, "ING UNDERSTANDING")
  expect not tab.overflows_horizontally(css("html"))
    and not tab.overflows_horizontally(css(".lesson"))
  button = tab.bounding_box("Invent")
  expect button.y + button.height <= 740.0
}

test "on a phone, inventing doesn't scroll the tablet away, and the verdict is in view" {
  tab = open_screen("/", 360, 740)
  top = tab.bounding_box(css(".tablet")).y
  invent(tab, "ING IGHT OUND")
  expect tab.bounding_box(css(".tablet")).y == top
  tab.click("Hand it in")
  verdict = tab.bounding_box(css(".outcome"))
  expect verdict.y + verdict.height <= 740.0
}

test "on a phone, the signs and the hints come between the tablet and the word list" {
  tab = open_screen("/", each(320, 430), 740)
  invent(tab, "ING IGHT")
  expect are_stacked(tab, ".tablet .signs .big-brother .lesson")
  tab.click("Ask an older pupil")
  expect are_stacked(tab, ".tablet .signs .speech .lesson")
}

test "on a small phone, the longest exercise fits, and is named above its tablet" {
  longest = exercises.catalog.max_by(one => one.lesson.letter_count()) else panic("there are none")
  tab = open_screen("/?exercise={longest.lesson.id}", 320, 640)
  expect tab.texts(css(".exercise-name")) == [longest.lesson.title]
  expect are_stacked(tab, ".shelf .exercise-name .gauge .tablet")
  expect not tab.overflows_horizontally(css("html"))
    and not tab.overflows_horizontally(css(".lesson"))
}

test "on a phone, the teacher's reading doesn't cut off a long word" {
  tab = open_screen(
    "/?words=recommendation,nation,station,a,b,c,d,e,f,g,h,i,j,k,l,m,n,o,p,q",
    360,
    740,
    is_still: true,
  )
  invent(tab, "ATION")
  tab.click("Hand it in")
  expect not tab.overflows_horizontally(css(".reading li"))
}

test "the praise stays in view where there's room for it, and otherwise follows the words" {
  set_time_limit(120s)
  (width, height, has_room) = each((360, 640, true), (320, 568, false))
  tab = open_screen("/", width, height, is_still: true)
  invent(tab, "ING IGHT OUND")
  tab.click("Hand it in")
  (dialog, praise) = (tab.bounding_box(css("dialog")), tab.bounding_box(css(".outcome")))
  hound = tab.bounding_box(css(".read", text: "HOUND"))
  if has_room {
    expect dialog.y <= praise.y and praise.y + praise.height <= dialog.y + dialog.height
  } else {
    expect praise.y >= dialog.y + dialog.height and praise.y >= hound.y + hound.height
  }

  tab.scroll_by(css("dialog"), 0.0, 60.0)
  expect tab.bounding_box(css(".read", text: "HOUND")).y == hound.y - 60.0
  expect tab.bounding_box(css(".outcome")).y == if has_room { praise.y } else { praise.y - 60.0 }
}
