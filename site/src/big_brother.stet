// Hints. In a Sumerian school, the teacher's assistant was called the big brother.
import icons { Icon }
import ./advice { Advice }
import ./appraisal
import ./clues
import ./game
import ./stylus

pub view BigBrother() {
  var heard: Advice? = none

  task forget_stale_advice {
    restart on game.tablet.runs

    @heard = none
  }

  <section class="big-brother" aria-label="Hints" aria-live="polite" tabindex="-1">
    if @heard is some(said) {
      <p class="speech">"“{put_in_words(said)}”"</p>
      if said is :invent(run) {
        <button class="small" on.click={stylus.offer(run)}>"Show me"</button>
      }
    } else {
      <button class="ghost" on.click={@heard = advice.advise(game.lesson, game.list)}>
        <Icon name={icons.lightbulb}/>
        "Ask an older pupil"
      </button>
    }
  </section>
}

fn put_in_words(said: Advice) -> Text {
  match said {
    :invent(run) => clues.clue_to(run, game.lesson.words).put_in_words()
    :flatten(run) => {
      worth = appraisal.worth(game.lesson.words, game.list, run)
      if worth > 0 {
        "{run} saves {worth}, but it’s in the way of something better. Flatten it."
      } else {
        "{run} isn’t earning its place. Flatten it."
      }
    }
    :nothing_to_add => "I’ve nothing to teach you. The teacher’s own tablet is no shorter."
  }
}
