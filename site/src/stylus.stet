// The run of letters that the pupil is thinking of giving a sign. It's typed, or it's picked out of
// a word, by a drag or by a tap on each end. afresh.stet empties it for each lesson.
import unicode
import ./appraisal
import ./game
import ./runs { Span }
import ./saves

data Pick { draft: Text, first_tap: Span? }

// `earlier` is what had been picked before the first finger came down.
data Drag { start: Span, end: Span, earlier: Pick }

pub var draft = ""
var drag: Drag? = none

// A mark that has been tapped, and is waiting for a tap on the run's other end.
var first_tap: Span? = none

// The run of the sign that the pointer is resting on.
var pointed_at: Text? = none

pub live letters: Text = unicode.trim_where(@draft, c => c.is_space()).upper_ascii()

pub live forecast =
  appraisal.forecast(game.lesson.words, game.list, @letters, saves.drawing_for(@letters))

// The run to light up, wherever it occurs.
live spotlight: Text = @pointed_at else if @letters.size > 1 { @letters } else { "" }

pub fn is_lit(span: Span) -> Bool { span.touches(@spotlight) or span == @first_tap }

pub fn write(text: Str) {
  @draft = text
  @drag = none
  @first_tap = none
}

// The sign gets the wedges that were shown for it, even if this tab slept through a newer drawing.
pub fn invent() {
  :change(shown, _, _) = @forecast else return
  game.invent(shown.run, shown.own_shape) catch _ { return }  // The forecast now says why.
  write("")
}

pub fn offer(run: Str) {
  write(run)
  focus_button()
}

pub fn point_at(run: Text?) { @pointed_at = run }

pub fn press(mark: Span) {
  earlier = @drag?.earlier else Pick { draft: @draft, first_tap: @first_tap }
  @drag = Drag { start: mark, end: mark, earlier }
  if @first_tap != mark and @first_tap?.reaching(mark) is some(picked) {
    @draft = picked.letters()
    @first_tap = none
  } else {
    @draft = mark.letters()
    @first_tap = mark
  }
}

// Once the pointer leaves the mark that it pressed, that's a drag, and any earlier tap is
// forgotten.
pub fn slide_to(mark: Span) {
  held = @drag else return
  if mark == held.end { return }
  picked = held.start.reaching(mark) else return
  @drag = Drag { ..held, end: mark }
  @draft = picked.letters()
  @first_tap = none
}

pub fn lift() {
  if @drag is none { return }
  @drag = none
  focus_button()
}

// With the focus on the button, Enter invents the sign that was picked.
fn focus_button() {
  if @forecast is :change(_, _, _) { Window.focus("invent") }
}

// A finger that turns out to be scrolling or zooming the page picks nothing.
pub fn cancel_drag() {
  held = @drag.take() else return
  @draft = held.earlier.draft
  @first_tap = held.earlier.first_tap
}
