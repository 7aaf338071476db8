// Where a sign is invented, with an account of what it would save.
import ./game
import ./glyph { Glyph }
import ./signs { Refusal }
import ./stylus
import ./undo_buttons { BesideUndo }

pub view StylusView() {
  <form class="panel stylus" on.submit={stylus.invent()}>
    <h2><label for="run">"Invent a sign for"</label></h2>
    <div class="entry">
      <input
        id="run"
        placeholder="letters"
        autocomplete="off"
        autocapitalize="characters"
        spellcheck="false"
        aria-describedby="forecast"
        value={stylus.draft}
        on.input={stylus.write(value)}
      />
      if stylus.forecast is :change(sign, _, _) { <Glyph sign={sign}/> }
      <button id="invent" class="primary" disabled={stylus.forecast is :refused(_)}>
        "Invent"
      </button>
    </div>
    <BesideUndo id="forecast" class="forecast" aria-live="polite">
      match stylus.forecast {
        :refused(refusal) => <p class="aside">{explain(refusal, stylus.letters)}</p>
        :change(_, in_words, in_definitions) => <Account
          in_words={in_words}
          in_definitions={in_definitions}
        />
      }
    </BesideUndo>
  </form>
}

view Account(in_words: Int, in_definitions: Int) {
  live total = in_words + in_definitions
  live is_in_lesson = game.lesson.words.any(word => word.contains(stylus.letters))

  <dl class="account">
    <div><dt>"The words"</dt><dd>{signed(in_words)}</dd></div>
    <div><dt>"The definitions"</dt><dd>{signed(in_definitions)}</dd></div>
  </dl>
  <p class="verdict" class.good={@total < 0} class.bad={@total > 0}>
    if not @is_in_lesson { "No word has those letters. " }
    {verdict(@total)}
  </p>
}

fn verdict(growth: Int) -> Text {
  if growth == 0 { return "It would only break even." }
  "It would {if growth < 0 { "save" } else { "waste" }} {growth.abs().with_noun("mark", "marks")}."
}

fn signed(growth: Int) -> Text {
  if growth < 0 { "−{-growth}" } else if growth > 0 { "+{growth}" } else { "0" }
}

fn explain(refusal: Refusal, letters: Str) -> Text {
  match refusal {
    :too_short if letters.is_empty() =>
      "Drag across a run of letters that several words share, or type it here."
    :too_short => "A sign stands for two letters or more. Tap the last one, or keep typing."
    :too_long => "A sign stands for {signs.longest_word} letters at most."
    :not_letters => "Use only the letters A to Z."
    :already_invented => "{letters} already has a sign."
    :list_is_full => "{signs.max_signs} signs are all that you can remember. Flatten one first."
  }
}
