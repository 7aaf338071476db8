// A dialog in which to give a sign a shape of one's own, a wedge at a time.
import widgets/dialog { AlertDialog }
import ./game
import ./glyph { Dab, Wedges, glyph_size, position }
import ./saves
import ./shapes { Peg, Shape, Wedge, max_wedges, pegs_a_side }
import ./signs { Sign }

pub view Reshaping(sign: Sign, on.close) {
  var shape: Shape = sign.shape()

  live is_taken = game.list.is_shape_taken(@shape, sign.run)

  fn keep() {
    game.reshape(sign.run, @shape)
    on.close()
  }

  fn forget() {
    saves.forget_drawing(sign.run)
    on.close()
  }

  // Unlike a Dialog, it stays open on a click outside, which would lose the drawing.
  <AlertDialog class="reshaping" aria-labelledby="reshaping-title" on.close={on.close()}>
    <h2 id="reshaping-title">"Your sign for {sign.run}"</h2>
    <p class="aside">
      "Drag from dot to dot to press a wedge, or tap its head and then its tail. Tap one dot twice for a hook."
    </p>
    <div class="pigment-{sign.pigment}"><Pad shape={edit @shape}/></div>
    <div class="tools">
      <button class="ghost small" disabled={@shape.is_empty()} on.click={_ = @shape.pop()}>
        "Lift the last wedge"
      </button>
      <button class="ghost small" disabled={@shape.is_empty()} on.click={@shape = []}>
        "Smooth it over"
      </button>
    </div>
    <p class="aside wedge-count" class.bad={@is_taken} role="status">
      if @is_taken {
        "That shape belongs to another sign."
      } else {
        "{@shape.size} of {max_wedges} wedges"
      }
    </p>
    <footer>
      <button on.click={on.close()}>"Cancel"</button>
      <button class="primary" disabled={@shape.is_empty() or @is_taken} on.click={keep()}>
        "Keep this shape"
      </button>
    </footer>
    if saves.drawing_for(sign.run) is not none {
      <div class="tools memory">
        <button class="ghost small" on.click={forget()}>"Forget my drawing"</button>
      </div>
    }
  </AlertDialog>
}

view Pad(edit shape: Shape) {
  // The wedge that's being pressed. Its tail follows the pointer or the focus.
  var pending: Wedge? = none

  task forget_half_a_wedge {
    restart on @shape

    @pending = none
  }

  fn aim_at(peg: Peg) {
    if edit @pending is some(wedge) { wedge.tail = peg }
  }

  // The first peg that's chosen is a wedge's head, and the second is its tail.
  fn choose(peg: Peg) {
    if @pending is some(wedge) {
      pressed = Wedge { head: wedge.head, tail: peg }
      if not @shape.has(pressed) { @shape.push(pressed) }
      @pending = none
    } else if @shape.size < max_wedges {
      @pending = Wedge { head: peg, tail: peg }
    }
  }

  <svg
    class="pad"
    viewBox="0 0 {glyph_size} {glyph_size}"
    role="group"
    aria-label="The sign’s wedges"
    on.pointerdown={if event.button == 0 { choose(peg_under(event)) }}
    on.pointermove={aim_at(peg_under(event))}
    on.pointerup={if @pending is some(wedge) and wedge.head != wedge.tail { choose(wedge.tail) }}
    on.pointercancel={@pending = none}
  >
    <Dab shape={@shape}/>
    if @pending is some(wedge) { <g class="pending"><Wedges shape={[wedge]}/></g> }
    for y in 0..pegs_a_side {
      for x in 0..pegs_a_side {
        <circle
          cx={position(x)}
          cy={position(y)}
          r="0.9"
          tabindex="0"
          role="button"
          aria-label="Row {y + 1}, column {x + 1}"
          on.focus={aim_at(Peg { x, y })}
          on.keydown.enter.prevent={choose(Peg { x, y })}
          on.keydown.space.prevent={choose(Peg { x, y })}
        />
      }
    }
  </svg>
}

fn peg_under(event: PointerEvent) -> Peg {
  Peg {
    x: glyph.nearest_step(event.x / event.width),
    y: glyph.nearest_step(event.y / event.height),
  }
}
