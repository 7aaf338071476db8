import ./lessons
import ./samples { list_of }
import ./shapes { Peg, Wedge }

test "signs are listed shortest first, and otherwise as they were invented" {
  expect list_of(["RING", "ING", "IGHT", "ER"]).runs() == ["ER", "ING", "RING", "IGHT"]
}

test "a sign needs two to fourteen capital letters that have no sign yet" {
  var list = list_of(["ING"])
  expect list.invent("") fails Refusal.too_short
  expect list.invent("I") fails Refusal.too_short
  expect list.invent("ABCDEFGHIJKLMNO") fails Refusal.too_long
  expect list.invent("I G") fails Refusal.not_letters
  expect list.invent("É") fails Refusal.not_letters
  expect list.invent("ING") fails Refusal.already_invented
  expect list.runs() == ["ING"]
}

test "there is no thirteenth sign" {
  var list = list_of(lessons.words_in("AA BB CC DD EE FF GG HH II JJ KK LL"))
  expect list.invent("MM") fails Refusal.list_is_full
}

test "a flattened sign's pigment is used again, and the others keep theirs" {
  var list = list_of(["AA", "BB", "CC"])
  list.flatten("BB")
  list.invent("DD")
  expect list.runs() == ["AA", "CC", "DD"]
  expect list.signs.map(sign => Int(sign.pigment)) == [0, 2, 1]
}

test "no two stock shapes look alike" {
  expect shapes.stock.size == max_signs
  for shape in shapes.stock {
    expect shapes.stock.count(other => shapes.look_alike(shape, other)) == 1
  }
}

test "a sign can't be reshaped to look like another, now or to come" {
  var list = list_of(["AA", "BB"])
  own: Shape = shapes.stock[0][..2]
  list.reshape("AA", own)
  for taken in [own.reversed(), shapes.stock[0], shapes.stock[7], []] { list.reshape("BB", taken) }
  expect list.signs.map(sign => sign.shape()) == [own, shapes.stock[1]]
  list.reshape("AA", shapes.stock[0])
  expect list.signs[0].shape() == shapes.stock[0]
}

test "a sign can have eight wedges but not nine, and a run with no sign can't be reshaped" {
  var list = list_of(["AA"])
  nine: Shape = shapes.stock[0] + shapes.stock[7] + shapes.stock[8]
  list.reshape("AA", nine)
  list.reshape("BB", nine[..8])
  expect list == list_of(["AA"])
  list.reshape("AA", nine[..8])
  expect list.signs[0].shape() == nine[..8]
}

test "a wedge that's hidden under a longer one doesn't make a shape different" {
  var list = list_of(["AA", "BB"])

  // The first stock shape has a wedge from (0, 0) to (4, 4).
  corner = Peg { x: 0, y: 0 }
  list.reshape("BB", shapes.stock[0] + [Wedge { head: corner, tail: Peg { x: 3, y: 3 } }])
  expect list == list_of(["AA", "BB"])

  // These all show: a hook, a wedge at another angle, and one that points the other way.
  middle = Peg { x: 2, y: 2 }
  for (head, tail) in [(corner, corner), (corner, Peg { x: 3, y: 2 }), (middle, corner)] {
    shape = shapes.stock[0] + [Wedge { head, tail }]
    list.reshape("BB", shape)
    expect list.signs[1].shape() == shape
  }
}

test "a sign starts with its drawing, in the pigment and the place that it would have had" {
  var list = list_of(["AAA", "BBB"])
  own: Shape = shapes.stock[0][..2]
  list.invent("CC", own)
  expect list.signs[0] == Sign { run: "CC", pigment: 2, own_shape: own }
  expect list.signs[1..] == list_of(["AAA", "BBB"]).signs
}

test "a drawing that a sign can't have doesn't stop it being invented, with stock wedges" {
  var list = list_of(["AA"])
  own: Shape = shapes.stock[0][..2]
  list.reshape("AA", own)
  var plain = copy list
  plain.invent("BB")

  // The first stock shape has a wedge from (0, 2) to (4, 2), which hides this one.
  hidden = Wedge { head: Peg { x: 0, y: 2 }, tail: Peg { x: 1, y: 2 } }
  nine: Shape = shapes.stock[0] + shapes.stock[7] + shapes.stock[8]
  for drawing in [own.reversed(), own + [hidden], shapes.stock[0], shapes.stock[7], nine, []] {
    var drawn = copy list
    drawn.invent("BB", drawing)
    expect drawn == plain
  }
}
