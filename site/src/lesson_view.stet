// The twenty words as the teacher gave them, shaded to show which letters each sign has taken.
import ./game
import ./layout { Cell }
import ./runs { Span }
import ./stylus

// The longest word of the first column, and that of the second.
live letters_across =
  game.lesson.words.chunks(10).list().sum(column => column.map(word => word.size).max() else 0)

pub view LessonView() {
  <section class="panel lesson" aria-labelledby="lesson-title">
    <h2 id="lesson-title">{game.lesson.title}</h2>
    <p class="aside remark">{game.lesson.remark}</p>
    <ol class="words" style.--letters-across={@letters_across}>
      for line, word in game.lesson.words key word {
        cells = layout.line_of(:word, word, game.tablet.spellings[line], game.tablet.runs)
        <li aria-label="{word}, {cells.size.with_noun("mark", "marks")}">
          <Word word={word} cells={cells}/>
        </li>
      }
    </ol>
  </section>
}

view Word(word: Text, cells: List<Cell>) {
  <span
    class="word"
    data-word={word}
    on.pointerdown={if event.button == 0 { stylus.press(letter_under(event, word)) }}
    on.pointermove={stylus.slide_to(letter_under(event, word))}
    on.pointerup={stylus.lift()}
    on.pointercancel={stylus.cancel_drag()}
  >
    for cell in cells key cell.id() {
      if cell.mark is :sign(place) {
        <span class="taken pigment-{game.list.signs[place].pigment}">
          <Letters span={cell.span}/>
        </span>
      } else {
        <Letters span={cell.span}/>
      }
    }
  </span>
}

view Letters(span: Span) {
  for from in span.from..span.to {
    letter = Span { text: span.text, from, to: from + 1 }
    <span class="letter" class.lit={stylus.is_lit(letter)}>{letter.letters()}</span>
  }
}

// Every letter is as wide as the others. A pointer that's past either end gets the letter there.
fn letter_under(event: PointerEvent, word: Str) -> Span {
  from = (event.x / event.width * F64(word.size)).floor().to_int_clamped(0, word.size - 1)
  Span { text: word, from, to: from + 1 }
}
