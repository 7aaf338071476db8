// How to play, with a small example that's written out by the game's own rules.
import icons { Icon }
import widgets/dialog { Dialog }
import ./glyph { Glyph }
import ./layout
import ./signs { Sign }
import ./tablet { Tablet }

const example_words: List<Text> = ["HEAR", "EARTH", "PEARL", "YEAR"]
const example_sign = Sign { run: "EAR", pigment: 0 }

pub view Help() {
  var is_open = false

  <button
    class="ghost icon"
    aria-label="How to play"
    data-tip="How to play"
    on.click={@is_open = true}
  >
    <Icon name={icons.circle_question_mark}/>
  </button>
  if @is_open {
    <Dialog class="help" aria-labelledby="help-title" on.close={@is_open = false}>
      <h2 id="help-title" tabindex="-1" autofocus>"How to play"</h2>
      <p>
        "Every letter takes one mark, and the tablet hasn’t room for them all. A sign of your own also takes one mark, however many letters it stands for."
      </p>
      <Example runs={[]}/>
      <Example runs={[Text(example_sign.run)]}/>
      <ul>
        <li>
          <b>"Invent. "</b>
          "Drag across some letters in a word, or tap the first and the last, or type them. The lesson rewrites itself in as few marks as your signs allow."
        </li>
        <li>
          <b>"Pay for it. "</b>
          "Each sign is defined at the top, which takes a mark for the sign and more to spell it out. Short signs are listed first, so that long ones can be spelled with them."
        </li>
        <li>
          <b>"Flatten. "</b>
          "A new sign can make an old one useless. Flatten that to get its clay back."
        </li>
        <li>
          <b>"Hand it in. "</b>
          "Any tablet that fits earns a seal, and one as short as the teacher’s earns gold."
        </li>
      </ul>
      <footer><button class="primary" on.click={@is_open = false}>"To work"</button></footer>
    </Dialog>
  }
}

view Example(runs: List<Text>) {
  live tablet = Tablet(example_words, runs)
  live cells = layout.cells_of(@tablet)

  <p class="example">
    // The marks of a word, or of the definition, are kept together on one line.
    for text in runs + example_words {
      <span class="together">
        for cell in @cells if cell.span.text == text key cell.id() {
          <span class={cell.part.name} class.first={cell.starts_line()}>
            match cell.mark {
              :letter(letter) => "{Char(letter)}"
              :sign(_) => <Glyph sign={example_sign}/>
            }
          </span>
        }
      </span>
    }
    <small>"{@tablet.space()} marks"</small>
  </p>
}
