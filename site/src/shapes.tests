fn every_wedge() -> List<Wedge> {
  pegs = List.filled_by(25, n => Peg { x: n % 5, y: n / 5 })
  pegs.flat_map(head => pegs.map(tail => Wedge { head, tail }))
}

// The pegs that a wedge passes over between its head and its tail, found by walking it in twelfths.
fn pegs_passed(wedge: Wedge) -> List<Peg> {
  var passed = List<Peg>()
  for step in 1..12 {
    x = (12 - step) * wedge.head.x + step * wedge.tail.x
    y = (12 - step) * wedge.head.y + step * wedge.tail.y
    if x % 12 == 0 and y % 12 == 0 and wedge.head != wedge.tail {
      passed.push(Peg { x: x / 12, y: y / 12 })
    }
  }

  passed
}

test "a wedge hides just those that start at its head and stop on its way" {
  wedges = every_wedge()
  for long in wedges {
    hidden = wedges.filter(short => long.hides(short))
    expected = pegs_passed(long).map(tail => Wedge { head: long.head, tail })
    expect hidden.size == expected.size and hidden.all(short => expected.has(short))
  }
}
