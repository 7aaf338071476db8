// The pupil's signs, with what each one is worth and a way to flatten it.
import icons { Icon }
import ./appraisal
import ./reshaping { Reshaping }
import ./game
import ./glyph { Glyph, Wedges, glyph_size }
import ./marks { Mark }
import ./marks_view { MarksView }
import ./shapes
import ./signs { Sign }
import ./stylus
import ./undo_buttons { UndoButtons }

pub view SignListView() {
  // A row that's removed from under the pointer never hears it leave.
  task forget_the_pointer {
    restart on game.tablet.runs

    stylus.point_at(none)
  }

  <section class="panel signs" aria-labelledby="signs-title" tabindex="-1">
    <header>
      <h2 id="signs-title">"Your signs"</h2>
      <UndoButtons/>
      <button
        class="ghost small"
        disabled={game.list.signs.is_empty()}
        on.click={game.flatten_all()}
      >
        "Flatten all"
      </button>
    </header>
    if game.list.signs.is_empty() {
      <div class="stock-shapes" aria-hidden="true">
        for order, shape in shapes.stock[..6] key order {
          <svg viewBox="0 0 {glyph_size} {glyph_size}"><Wedges shape={shape}/></svg>
        }
      </div>
      <p class="aside">
        "None yet. A sign takes one mark wherever it’s used, but first it has to be defined at the top of the tablet."
      </p>
    }
    <ul>
      for place, sign in game.list.signs {
        <SignRow sign={sign} definition={game.tablet.definitions[place]}/>
      }
    </ul>
  </section>
}

view SignRow(sign: Sign, definition: List<Mark>) {
  var is_reshaping = false

  live worth = appraisal.worth(game.lesson.words, game.list, sign.run)

  <li on.pointerenter={stylus.point_at(Text(sign.run))} on.pointerleave={stylus.point_at(none)}>
    <button
      class="plain reshape"
      aria-label="Reshape {sign.run}"
      data-tip="Give it a shape of your own"
      on.click={@is_reshaping = true}
    >
      <Glyph sign={sign}/>
      <Icon name={icons.pencil}/>
    </button>
    <div class="meaning">
      <b>{sign.run}</b>
      if definition.any(mark => mark is :sign(_)) {
        <span class="spelled">"=" <MarksView marks={definition}/></span>
      }
    </div>
    <span class="worth" class.good={@worth > 0} class.bad={@worth < 0}>
      {describe_worth(@worth)}
    </span>
    <button class="small" aria-label="Flatten {sign.run}" on.click={game.flatten(sign.run)}>
      "Flatten"
    </button>
  </li>
  if @is_reshaping {
    <Reshaping sign={sign} on.close={@is_reshaping = false}/>
  }
}

fn describe_worth(worth: Int) -> Text {
  if worth > 0 { "saves {worth}" } else if worth < 0 { "wastes {-worth}" } else { "saves nothing" }
}
