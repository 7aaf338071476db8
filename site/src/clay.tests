import test_tabs { css, open_tab }
import ./layout { Point }
import ./lessons { curriculum }

// The points that a path goes through. Its curves only bulge a little, so they count as straight.
fn corners_of(path: Str) -> List<Point> {
  var spaced = path.replace("Z", "")
  for command in ["M", "L", "Q", "l", "q"] { spaced = spaced.replace(command, ";{command} ") }
  var corners = List<Point>()
  for piece in spaced.split(';') {
    [command, .., x, y] = piece.words().list() else continue
    from = if command is "l" | "q" { corners[corners.size - 1] } else { Point { x: 0.0, y: 0.0 } }
    corners.push(Point { x: from.x + number_in(x), y: from.y + number_in(y) })
  }

  corners
}

fn number_in(text: Str) -> F64 { text.to_float() else panic("{text} isn't a number") }

// A point is inside if a line from it to the right crosses the edge an odd number of times.
fn is_inside(point: Point, corners: [Point]) -> Bool {
  var crossings = 0
  for i, a in corners {
    b = corners[(i + 1) % corners.size]
    if (a.y > point.y) == (b.y > point.y) { continue }
    if a.x + (point.y - a.y) / (b.y - a.y) * (b.x - a.x) > point.x { crossings += 1 }
  }

  crossings % 2 == 1
}

fn expect_room_for(capacity: Int, slab: Str) {
  corners = corners_of(slab)
  for index in 0..capacity + 3 * columns {
    Point { x, y } = layout.corner(index, capacity)
    middle = Point { x: x + cell_width / 2.0, y: y + cell_height / 2.0 }
    expect is_inside(middle, corners) == (index < capacity)
  }
}

test "a slab of any size lies under the marks that fit, and under no others" {
  for capacity in 20..=20 * 14 { expect_room_for(capacity, outline(capacity)) }
}

test "each lesson is drawn on a slab of its own size" with test_tabs {
  tab = open_tab("/")
  for lesson in curriculum {
    tab.click("Lesson {lesson.id}: {lesson.title}")
    expect_room_for(lesson.capacity, tab.attribute(css(".slab"), "d") else "")
  }
}
