// Draws a sign's wedges. Pegs are ten units apart, with ten more all around them.
import math
import ./shapes { Shape, Wedge }
import ./signs { Sign }

pub const glyph_size = 60.0

// A sign on a dab of its pigment, for use among text.
pub view Glyph(sign: Sign) {
  <svg
    class="glyph pigment-{sign.pigment}"
    viewBox="0 0 {glyph_size} {glyph_size}"
    role="img"
    aria-label="the sign for {sign.run}"
  >
    <Dab shape={sign.shape()}/>
  </svg>
}

pub view Dab(shape: Shape) {
  <rect class="dab" width={glyph_size} height={glyph_size} rx="13"/>
  <Wedges shape={shape}/>
}

pub view Wedges(shape: Shape) {
  for order, wedge in shape key order {
    <g class="wedge" transform={placement(wedge)}>
      <path d={outline(wedge)}/>
      <path class="facet" d={facet(wedge)}/>
    </g>
  }
}

pub fn position(step: Int) -> F64 { 10.0 + 10.0 * F64(step) }

// The peg that's nearest to a point, which is given as a fraction of the way across or down.
pub fn nearest_step(fraction: F64) -> Int {
  ((fraction * glyph_size - 10.0) / 10.0).round().to_int_clamped(0, shapes.pegs_a_side - 1)
}

fn reach(wedge: Wedge) -> (F64, F64) {
  (position(wedge.tail.x) - position(wedge.head.x), position(wedge.tail.y) - position(wedge.head.y))
}

// A wedge is drawn from the origin to the right, and then moved and turned into place.
fn placement(wedge: Wedge) -> Text {
  (across, down) = reach(wedge)
  degrees = down.atan2(across) * 360.0 / math.tau
  "translate({position(wedge.head.x)} {position(wedge.head.y)}) rotate({degrees.to_fixed(1)})"
}

fn outline(wedge: Wedge) -> Text {
  if wedge.head == wedge.tail { return "M-7 0L7 -9Q3.5 -3 3.5 0Q3.5 3 7 9Z" }
  (across, down) = reach(wedge)
  "M-4 -6.5Q1 -2.4 9 -1.7L{across.hypot(down) + 4.0} 0L9 1.7Q1 2.4 -4 6.5Q-2 0 -4 -6.5Z"
}

// The wall of the hollow that catches the light.
fn facet(wedge: Wedge) -> Text {
  if wedge.head == wedge.tail {
    "M-4.5 0.6L2 0.6L4.5 6.5Z"
  } else {
    "M-2.6 4.6L0.6 0.2L8 0.8Q1 1.6 -2.6 4.6Z"
  }
}
