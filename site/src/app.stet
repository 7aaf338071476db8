import widgets/shortcuts { Command }
import widgets/tooltips { Tooltips }
import ./address
import ./afresh
import ./big_brother { BigBrother }
import ./game
import ./gauge { Gauge }
import ./help { Help }
import ./house { TabletHouse }
import ./lesson_view { LessonView }
import ./shelf { Shelf }
import ./sign_list_view { SignListView }
import ./stylus
import ./stylus_view { StylusView }
import ./tablet_view { TabletView }
import ./undo_buttons { HeldBench, HeldDesk }

type Shortcut = undo | redo | clear

const commands: List<Command<Shortcut>> = [
  Command { id: :undo, label: "Undo", keys: "mod+z" },
  Command { id: :redo, label: "Redo", keys: "mod+shift+z" },
  Command { id: :clear, label: "Clear the letters", keys: "escape" },
]

var listener = shortcuts.Listener()

fn hear_key(event: KeyEvent) {
  // The letters box, the only field outside a dialog, needs its own undo only while it has letters.
  is_typing = event.in_text_field and not stylus.draft.is_empty()
  shortcut = @listener.press(KeyEvent { ..event, in_text_field: is_typing }, commands) else return
  match shortcut {
    :undo => game.undo()
    :redo => game.redo()
    :clear => stylus.write("")
  }
}

view Page() {
  <afresh.EachVisit><School/></afresh.EachVisit>
}

view School() {
  var is_house_open = false

  <div class="school dark" on.keydown={hear_key(event)}>
    <header class="masthead">
      <hgroup>
        <h1>"The Schoolboy’s Sign List"</h1>
        <p>
          "More homework than clay. Invent signs for runs of letters until all twenty words fit."
        </p>
      </hgroup>
      <Shelf on.open_house={@is_house_open = true}/>
      if @is_house_open { <TabletHouse on.close={@is_house_open = false}/> }
      <Help/>
      // On a phone the word list's title is a long way down, and the shelf has no place for it.
      if address.source is :exercise(_) {
        <p class="exercise-name" aria-hidden="true">{game.lesson.title}</p>
      }
    </header>
    if address.source is :no_such_exercise {
      <p class="alert warning wrong-address" role="alert">
        "There’s no such exercise, so here is lesson 1."
      </p>
    }
    <afresh.EachLesson><Desk on.open_house={@is_house_open = true}/></afresh.EachLesson>
    <Tooltips/>
  </div>
}

view Desk(on.open_house) {
  <HeldDesk>
    <div class="lesson-side">
      <LessonView/>
      <BigBrother/>
    </div>
    <section class="tablet-side" aria-label="Your tablet">
      <Gauge/>
      <TabletView on.open_house={on.open_house()}/>
    </section>
    <HeldBench>
      <StylusView/>
      <SignListView/>
    </HeldBench>
  </HeldDesk>
}
