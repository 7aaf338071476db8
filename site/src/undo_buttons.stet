// Undo and Redo, which stay under the finger however much a step changes the page.
//
// On a phone they're fixed to the bottom corner, where `BesideUndo` makes room for them. On a wider
// screen they lie on the bench, under a forecast that keeps its height. There a press measures
// `HeldDesk` and `HeldBench`, which then get no shorter, and scrolls the page by any distance that
// the buttons have still moved.
import browser
import icons { Icon }
import ./game
import ./signs { SignList }

type Direction = undo | redo

// How tall the desk and the bench were before a step, and what that step led to.
data Hold { desk_height: F64, bench_height: F64, lesson_id: Text, signs: SignList }

var latest_hold: Hold? = none

// A hold lasts until some other move is made.
live hold: Hold? = match @latest_hold {
  some(held) if held.lesson_id == game.lesson.id and held.signs == game.list => held
  else => none
}

pub view UndoButtons() {
  // A tap leaves the cursor in the letters box, since closing a phone's keyboard would move these.
  <div class="undo-buttons" on.pointerdown={if event.touch { event.prevent_default() }}>
    <button
      class="ghost icon"
      aria-label="Undo"
      data-tip="Undo"
      disabled={not game.can_undo}
      on.click={step_in_place(:undo)}
    >
      <Icon name={icons.undo_2}/>
    </button>
    <button
      class="ghost icon"
      aria-label="Redo"
      data-tip="Redo"
      disabled={not game.can_redo}
      on.click={step_in_place(:redo)}
    >
      <Icon name={icons.redo_2}/>
    </button>
  </div>
}

pub view HeldDesk(children: view()) {
  <main
    class="desk"
    class.held={@hold is not none}
    style.--held-height="{@hold?.desk_height else 0.0}px"
  >
    children()
  </main>
}

pub view HeldBench(children: view()) {
  <div class="bench" style.--held-height="{@hold?.bench_height else 0.0}px">children()</div>
}

pub view BesideUndo(children: view(), ...div) {
  // This goes round whatever shares the bottom of a phone's screen with the buttons.
  <div class="beside-undo" ...>children()</div>
}

action step_in_place(direction: Direction) {
  queue if running

  top = box_of(".undo-buttons").top
  (desk_height, bench_height) = (box_of(".desk").height, box_of(".bench").height)
  match direction {
    :undo => game.undo()
    :redo => game.redo()
  }

  @latest_hold = Hold { desk_height, bench_height, lesson_id: game.lesson.id, signs: game.list }

  // A bench that sticks to the window is still pushed up, if it outgrows the room that's below it.
  await next_draw()
  window.scroll_by(0, box_of(".undo-buttons").top - top)
}

fn box_of(selector: Str) -> DOMRect {
  drawn = document.query_selector(selector) else panic("{selector} is always drawn")
  drawn.get_bounding_client_rect()
}
