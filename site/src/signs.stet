// The signs that a pupil has invented for one lesson.
import json { Json }
import ./shapes { Shape, differ, max_wedges, stock_shapes_differ }

pub const max_signs = 12
pub const longest_word = 14

// A sign for a single letter could never save anything.
pub type Run = Text where 2 <= it.size <= longest_word and it.bytes.all(c => c is 'A'..='Z')

// Each sign in a list has a pigment of its own, by which it's easy to follow across the page.
pub type Pigment = Int where 0 <= it < max_signs

pub data Sign { key run: Run, pigment: Pigment, own_shape: Shape? = none }
pub Sign is Json

pub fn Sign.shape(self) -> Shape { @own_shape else shapes.stock[@pigment] }

pub type Refusal = too_short | too_long | not_letters | already_invented | list_is_full

pub type SignList { pub readonly signs: List<Sign> = [] }
  claim @signs.size <= max_signs
  // No run has two signs. Shorter runs come first, so a definition can use any sign that fits
  // inside it, whichever was invented first.
  // allow(slow-guard): the claim above keeps the list to a dozen signs.
  claim every later in 0..@signs.size {
    every earlier in 0..later {
      @signs[earlier].run != @signs[later].run
        and @signs[earlier].run.size <= @signs[later].run.size
    }
  }
  // No two signs have the same wedges, or the same pigment.
  // allow(slow-guard): there are a dozen signs at most.
  claim every later in 0..@signs.size {
    every earlier in 0..later { are_distinct(@signs[earlier], @signs[later]) }
  }
  // allow(slow-guard): there are a dozen signs at most.
  claim every sign in @signs { is_well_cut(sign) }

pub SignList is Json

fn are_distinct(a: Sign, b: Sign) -> Bool {
  a.pigment != b.pigment and differ(a.shape(), b.shape())
}

// A sign isn't blank or crowded, and doesn't have the wedges that a later sign could be given.
fn is_well_cut(sign: Sign) -> Bool {
  1 <= sign.shape().size <= max_wedges and every pigment in 0..max_signs {
    pigment == sign.pigment or differ(sign.shape(), shapes.stock[pigment])
  }
}

pub fn SignList.new() -> SignList {
  claim result.signs.is_empty()

  SignList {}
}

// A tablet's marks name a sign by its place in these, and the views look that place up in `signs`.
pub fn SignList.runs(self) -> List<Text> {
  claim result.size == @signs.size and every place, sign in @signs { result[place] == sign.run }

  @signs.map(sign => Text(sign.run))
}

pub fn SignList.has(self, run: Str) -> Bool {
  claim result == @runs().has(run)

  @signs.any(sign => sign.run == run)
}

pub fn SignList.get(self, run: Str) -> Sign? { @signs.first_where(sign => sign.run == run) }

// The new sign starts with `drawing` if it could be reshaped to that, and otherwise with stock
// wedges.
pub fn SignList.invent(edit self, letters: Str, drawing: Shape? = none) {
  spec is_run = 2 <= letters.size <= longest_word and letters.bytes.all(c => c is 'A'..='Z')
  claim succeeds == (is_run and not old @has(letters) and old @signs.size < max_signs)
  claim if fails { identical(self, old self) }
  claim if succeeds { @has(letters) and @signs.size == old @signs.size + 1 }
  claim every sign in old @signs { @signs.has(sign) }

  // The new sign has the drawing exactly when it may have it.
  claim if succeeds {
    every sign in @signs {
      if sign.run == letters {
        if drawing is some(shape) and may_have(old @signs, sign, shape) {
          sign.own_shape == shape
        } else {
          sign.own_shape is none
        }
      }
    }
  }

  claim never panics

  run = read_run(letters)
  if @has(run) { fail Refusal.already_invented }
  if @signs.size == max_signs { fail Refusal.list_is_full }
  proof stock_shapes_differ()
  place = @signs.find_where(sign => sign.run.size > run.size) else @signs.size
  @signs.insert(place, Sign { run, pigment: @free_pigment() })
  if drawing is some(shape) { @reshape(run, shape) }
}

pub fn SignList.flatten(edit self, run: Str) {
  claim @signs == old @signs.filter(sign => sign.run != run)

  @signs.retain(sign => sign.run != run)
}

// Whether the sign for `run` could be mistaken for another, if it had this shape. The other stock
// shapes count even while they're not in use, since the next sign will be given one.
pub fn SignList.is_shape_taken(self, shape: Shape, run: Str) -> Bool {
  own_pigment = @get(run)?.pigment
  @signs.any(sign => sign.run != run and shapes.look_alike(sign.shape(), shape))
    or any pigment in 0..max_signs {
      own_pigment != pigment and shapes.look_alike(shapes.stock[pigment], shape)
    }
}

// Does nothing if the shape is blank, crowded or taken.
pub fn SignList.reshape(edit self, run: Str, shape: Shape) {
  claim @signs.map(sign => sign.run) == old @signs.map(sign => sign.run)

  // The sign gets the shape exactly when it may have it, and nothing else changes.
  claim @signs == old @signs.map(sign => if sign.run == run and may_have(old @signs, sign, shape) {
    Sign { ..sign, own_shape: shape }
  } else {
    sign
  })

  if shape.is_empty() or shape.size > max_wedges or @is_shape_taken(shape, run) { return }
  place = @signs.find_where(sign => sign.run == run) else return
  @signs[place].own_shape = shape
}

spec fn may_have(signs: [Sign], sign: Sign, shape: Shape) -> Bool {
  1 <= shape.size <= max_wedges
    and every other in signs {
      other.run == sign.run or not shapes.look_alike(other.shape(), shape)
    }
    and every pigment in 0..max_signs {
      pigment == sign.pigment or not shapes.look_alike(shapes.stock[pigment], shape)
    }
}

fn read_run(letters: Str) -> Run {
  if not letters.bytes.all(c => c is 'A'..='Z') { fail Refusal.not_letters }
  if letters.size < 2 { fail Refusal.too_short }
  Run.of(letters) else fail Refusal.too_long
}

fn SignList.free_pigment(self) -> Pigment {
  proved require @signs.size < max_signs
  claim every sign in @signs { sign.pigment != result }
  claim never panics

  for pigment in 0..max_signs {
    if @signs.all(sign => sign.pigment != pigment) { return pigment }
  }

  proof pigeonhole(
    range_list(0, max_signs),
    pigment => pigment,
    @signs.map(sign => Int(sign.pigment)),
  )
  panic("a list with room in it has a pigment left")
}
