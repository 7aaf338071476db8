// The tablet, with every mark in its place.
import ./clay { Clay }
import ./game
import ./glyph { Dab, glyph_size }
import ./layout { Cell, cell_height, cell_width }
import ./signs { Sign }

const sign_size = 38.0

live cells = layout.cells_of(game.tablet)

// There's always room for the plain letters, so the page doesn't jump as the lesson shrinks.
live height = layout.height(max(game.space, game.lesson.letter_count()))

pub view TabletView() {
  <div class="tablet">
    <Clay capacity={game.lesson.capacity} height={@height}/>
    <svg
      class="marks"
      key={game.lesson.id}
      viewBox="0 0 {layout.width} {@height}"
      role="img"
      aria-label="The tablet, with {game.space} marks and room for {game.lesson.capacity}"
    >
      for index, cell in @cells key cell.id() { <PlacedMark cell={cell} index={index}/> }
    </svg>
  </div>
}

view PlacedMark(cell: Cell, index: Int) {
  live corner = layout.corner(index, game.lesson.capacity)

  <g
    class="cell {cell.part.name}"
    class.spilled={index >= game.lesson.capacity}
    style.translate="{@corner.x}px {@corner.y}px"
  >
    if cell.part != :word { <DefinitionBand cell={cell}/> }
    match cell.mark {
      :letter(letter) => <text class="letter" x={cell_width / 2.0} y="34.5">"{Char(letter)}"</text>
      :sign(place) => if game.list.signs.get(place) is some(sign) { <PressedSign sign={sign}/> }
    }
    if cell.ends_line() {
      <path
        class="divider"
        d="M{cell_width - 3.0} 3h6l-2.2 7L{cell_width} {cell_height - 1.0}l-0.8 -39Z"
      />
    }
  </g>
}

view PressedSign(sign: Sign) {
  <g
    class="sign pigment-{sign.pigment}"
    data-run={sign.run}
    transform="translate(3 6) scale({sign_size / glyph_size})"
  >
    <g class="pressed"><Dab shape={sign.shape()}/></g>
  </g>
}

// A definition is washed with its sign's pigment, and its head points to the marks that explain it.
view DefinitionBand(cell: Cell) {
  sign = game.list.get(cell.text) else return

  <rect class="band pigment-{sign.pigment}" y="1.5" width={cell_width} height={cell_height - 2.0}/>
  if cell.part == :definition and cell.from == 0 { <path class="means" d="M-1 19l7 6l-7 6Z"/> }
}
