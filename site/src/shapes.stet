// What a sign looks like: a few wedges, pressed between the pegs of a five by five grid.
import json { Json }

pub const pegs_a_side = 5
pub const max_wedges = 8

pub type Step = Int where 0 <= it < pegs_a_side
pub data Peg { x: Step, y: Step }
pub Peg is Json

// If its head and tail are on the same peg, it's the hook that the corner of a stylus leaves.
pub data Wedge { head: Peg, tail: Peg }
pub Wedge is Json

pub type Shape = List<Wedge>

// Whether some wedge is in one shape and not in the other. It's what the sign list promises of any
// two signs, so it's kept apart from `look_alike`, which the code goes by.
pub fn differ(a: Shape, b: Shape) -> Bool {
  a.any(wedge => not b.has(wedge)) or b.any(wedge => not a.has(wedge))
}

// The order in which the wedges were pressed makes no difference, and nor does one that's hidden.
pub fn look_alike(a: Shape, b: Shape) -> Bool {
  claim if not differ(a, b) { result }

  // Shapes that differ are alike only if what one has in addition is hidden in the other.
  claim if result {
    (every wedge in a { b.has(wedge) or b.any(longer => longer.hides(wedge)) })
      and (every wedge in b { a.has(wedge) or a.any(longer => longer.hides(wedge)) })
  }

  covers(a, b) and covers(b, a)
}

fn covers(over: Shape, under: Shape) -> Bool {
  under.all(wedge => over.any(other => other == wedge or other.hides(wedge)))
}

// A shorter wedge with the same head and the same direction is drawn wholly inside this one.
fn Wedge.hides(self, other: Wedge) -> Bool {
  (x, y) = (@tail.x - @head.x, @tail.y - @head.y)
  (other_x, other_y) = (other.tail.x - @head.x, other.tail.y - @head.y)
  other.head == @head
    and x * other_y == y * other_x
    and 0 < x * other_x + y * other_y < x * x + y * y
}

// Each group of four digits is a wedge, as the x and y of its head and then those of its tail.
// A new sign has the shape that goes with its pigment, until the pupil reshapes it.
pub const stock: List<Shape> = [
  shape_of("0242 2024 0044 0440"),
  shape_of("0030 0232 0434 4044"),
  shape_of("1212 3030 3434"),
  shape_of("1014 3032 3234"),
  shape_of("0141 0343 2024"),
  shape_of("0032 0432 4044"),
  shape_of("0202 2024 2242"),
  shape_of("0004 2024 4044"),
  shape_of("0232 4242"),
  shape_of("0040 0444 0104 4144"),
  shape_of("0143 0341"),
  shape_of("0040 1214 3234"),
]

// The build works this out, since a proof can't run `shape_of`.
const is_stock_sound: Bool = is_sound(stock)

fn is_sound(shapes: [Shape]) -> Bool {
  every one in 0..shapes.size {
    1 <= shapes[one].size <= max_wedges
      and every other in 0..shapes.size { one == other or differ(shapes[one], shapes[other]) }
  }
}

pub proof fn stock_shapes_differ() {
  claim stock.size == 12 and is_sound(stock)

  prove is_stock_sound
}

fn shape_of(code: Str) -> Shape {
  code.words().list().map(digits => Wedge { head: peg_of(digits[..2]), tail: peg_of(digits[2..]) })
}

fn peg_of(digits: Str) -> Peg { Peg { x: Int(digits[0] - '0'), y: Int(digits[1] - '0') } }
