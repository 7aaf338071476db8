// When the page starts afresh.
//
// To add a dialog, keep whether it's open in a var of the view that draws it, and let any other
// view ask for it by a handler. The same goes for a hint, or for half-typed text. A view's vars go
// when it does, so they last only until Back or Forward, and on the desk only until the lesson
// changes. What's about particular signs also needs a task that clears it, with
// `restart on game.tablet.runs`.
import browser
import ./game
import ./stylus

// How many times Back or Forward has led here.
var returns = 0

task count_returns {
  window.on_popstate(_ => @returns += 1)

  // The browser may also bring back the whole page just as it was left for another.
  window.on_pageshow(shown => if shown.persisted { @returns += 1 })
}

// This goes round the whole page, which after Back or Forward shows what loading its address does.
pub view EachVisit(children: view()) {
  <Anew key={@returns}>children()</Anew>
}

// This goes round the desk. The shelf is outside it, so that it keeps the focus as lessons change.
pub view EachLesson(children: view()) {
  // Most of the desk's views share the stylus, so its letters aren't in any one of them.
  task empty_the_stylus {
    restart on game.lesson.id

    stylus.write("")
  }

  <Anew key={game.lesson.id}>children()</Anew>
}

// A tag to put a key on, which draws no element of its own.
view Anew(children: view()) { children() }
