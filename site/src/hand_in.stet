// Handing in a tablet that fits, for the teacher to read back.
import widgets/dialog { Dialog }
import ./game
import ./marks_view { MarksView }
import ./next_lesson { NextLesson }
import ./seal { Seal }

// This stands where the marks used to spill, so it's only drawn while the lesson fits.
pub view HandIn(on.open_house) {
  var is_reading = false

  // Another tab can change the signs, and the teacher reads only the tablet that was handed in.
  task stop_reading_a_changed_tablet {
    restart on game.tablet.runs

    @is_reading = false
  }

  fn leave_for_the_house() {
    @is_reading = false
    on.open_house()
  }

  <div class="hand-in" tabindex="-1">
    if game.best is some(best) and best <= game.space {
      <Seal rating={game.lesson.rating(best)}/>
      <p>"You’ve handed this lesson in with {best} marks."</p>
      <NextLesson on.open_house={on.open_house()}/>
    } else {
      <button
        class="primary"
        on.click={
          game.hand_in()
          @is_reading = true
        }
      >
        "Hand it in"
      </button>
    }
    if @is_reading {
      <Reading on.close={@is_reading = false} on.open_house={leave_for_the_house()}/>
    }
  </div>
}

view Reading(on.close, on.open_house) {
  <Dialog class="reading" aria-labelledby="reading-title" on.close={on.close()}>
    <h2 id="reading-title" tabindex="-1" autofocus>"The teacher reads your tablet back"</h2>
    <ol>
      for line, letters in game.tablet.read_back() key line {
        <li style.--line-number={line}>
          <span class="written"><MarksView marks={game.tablet.spellings[line]}/></span>
          <span class="read">{letters.utf8_lossy()}</span>
        </li>
      }
    </ol>
    <div class="outcome">
      <div class="judgment">
        <Seal rating={game.rating}/>
        <p>
          <b>"{game.lesson.letter_count()} letters in {game.space} marks, and not one lost. "</b>
          {praise(game.space - game.lesson.teachers_space())}
        </p>
      </div>
      <footer>
        <button on.click={on.close()}>"Back to the tablet"</button>
        <NextLesson on.open_house={on.open_house()}/>
      </footer>
    </div>
  </Dialog>
}

fn praise(marks_behind: Int) -> Text {
  if marks_behind < 0 {
    return "“That is shorter than mine. Sit here, and I will take your bench.”"
  }

  if marks_behind == 0 {
    return "“I could do no better myself. You will be a scribe.”"
  }

  "“It will do. Save {marks_behind.with_noun("more mark", "more marks")} and you shall have my gold seal.”"
}
