// How the marks on the tablet compare with the room that it has.
import ./game
import ./stylus

live capacity = game.lesson.capacity

// The bar is as long as the lesson in plain letters, unless poor signs have made it longer still.
live full_scale = max(game.space, game.lesson.letter_count())

live expected_space = match stylus.forecast {
  :change(_, in_words, in_definitions) => game.space + in_words + in_definitions
  :refused(_) => game.space
}

pub view Gauge() {
  <div class="gauge">
    <p class="count" role="status">
      <span><b>{game.space}</b> " marks, and room for {@capacity}. "</span>
      <strong class={if game.space > @capacity { "bad" } else { "good" }}>
        {describe_room(@capacity - game.space)}
      </strong>
    </p>
    <svg class="bar" aria-hidden="true">
      <Stretch class="track" from={0} to={@capacity}/>
      <Stretch class="words" from={0} to={game.space}/>
      <Stretch class="definitions" from={0} to={game.tablet.definition_space()}/>
      <Stretch class="excess" from={@capacity} to={game.space}/>
      <Stretch class="saving" from={@expected_space} to={game.space}/>
      <line class="edge" x1={along(@capacity)} x2={along(@capacity)} y2="18"/>
    </svg>
    <p class="legend">
      <span class="key definitions">"Definitions {game.tablet.definition_space()}"</span>
      <span class="key words">"Words {game.tablet.word_space()}"</span>
      <span class="teacher">"Teacher’s best {game.lesson.teachers_space()}"</span>
    </p>
  </div>
}

view Stretch(from: Int, to: Int, ...rect) {
  <rect x={along(from)} y="4" width={along(max(0, to - from))} height="10" .../>
}

fn along(marks: Int) -> Text { "{(100.0 * F64(marks) / F64(@full_scale)).to_fixed(1)}%" }

fn describe_room(spare: Int) -> Text {
  if spare < 0 { return "{-spare} too many" }
  if spare == 0 { "It fits exactly" } else { "It fits, {spare} to spare" }
}
