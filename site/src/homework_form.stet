// A dialog in which to set a lesson of one's own.
import router
import widgets/dialog { AlertDialog }
import ./address
import ./game
import ./homework { Problem, words_a_lesson }
import ./saves

pub view HomeworkForm(on.close) {
  var text = (address.homework_text else saves.latest_homework).replace(",", " ")
  var problem: Problem? = if address.source is :broken_homework(reason) { reason } else { none }

  fn set() {
    lesson = homework.set_lesson(@text) catch found {
      @problem = found
      return
    }

    saves.remember_homework(lesson.id)
    router.push(address.of_homework(lesson))
    on.close()
  }

  // Unlike a Dialog, it stays open on a click outside, which would lose the words.
  <AlertDialog aria-labelledby="homework-title" on.close={on.close()}>
    <form on.submit={set()}>
      <h2 id="homework-title">"Set your own homework"</h2>
      <p class="aside">
        "Write {words_a_lesson} words. Rhymes and families make the best puzzles. The teacher will try them first, and cut the clay to suit."
      </p>
      <textarea
        aria-label="Your words"
        rows="5"
        spellcheck="false"
        autofocus
        value={@text}
        on.input={
          @text = value
          @problem = none
        }
      ></textarea>
      if @problem is some(problem) {
        <p class="aside bad" role="alert">{problem.explain()}</p>
      } else {
        <p class="aside">"{homework.split(@text).size} of {words_a_lesson} words"</p>
      }
      <footer>
        <button type="button" on.click={on.close()}>"Cancel"</button>
        <button class="primary">"Cut the clay"</button>
      </footer>
    </form>
  </AlertDialog>
}
