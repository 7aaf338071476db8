// The tablet, with every mark in its place.
import ./clay { Clay }
import ./game
import ./glyph { Dab, glyph_size }
import ./hand_in { HandIn }
import ./layout { Cell, Point, cell_height, cell_width }
import ./runs { Span }
import ./signs { Sign }
import ./stylus

const sign_size = 36.0

live cells = layout.cells_of(game.tablet)

// If there are definitions, a double stroke here shows where they end.
live first_word_at = game.tablet.definition_space()

// Two rows are kept free below the clay, for the button that hands it in.
live height = layout.height(max(game.space, game.lesson.capacity + 2 * layout.columns))

pub view TabletView(on.open_house) {
  <div class="tablet" class.fired={game.best == game.space}>
    <Clay capacity={game.lesson.capacity} height={@height}/>
    <svg
      class="marks"
      viewBox="0 0 {layout.width} {@height}"
      role="img"
      aria-label="The tablet, with {game.space} marks and room for {game.lesson.capacity}"
      on.pointerdown={
        if event.button == 0 and span_under(event) is some(span) { stylus.press(span) }
      }
      on.pointermove={if span_under(event) is some(span) { stylus.slide_to(span) }}
      on.pointerup={stylus.lift()}
      on.pointercancel={stylus.cancel_drag()}
    >
      for index, cell in @cells key cell.id() { <PlacedMark cell={cell} index={index}/> }
    </svg>
    if game.rating != :too_long {
      <div
        class="below"
        style.margin-top="{100.0 * layout.height(game.lesson.capacity) / layout.width}%"
      >
        <HandIn on.open_house={on.open_house()}/>
      </div>
    }
  </div>
}

fn span_under(event: PointerEvent) -> Span? {
  scale = layout.width / event.width
  point = Point { x: event.x * scale, y: event.y * scale }
  @cells[try layout.index_at(point, @cells.size, game.lesson.capacity)].span
}

view PlacedMark(cell: Cell, index: Int) {
  live corner = layout.corner(index, game.lesson.capacity)

  <g
    class="cell {cell.part.name}"
    class.spilled={index >= game.lesson.capacity}
    style.translate="{@corner.x}px {@corner.y}px"
  >
    if cell.part != :word { <DefinitionBand cell={cell}/> }
    <rect
      class="glow"
      class.lit={stylus.is_lit(cell.span)}
      y="3"
      width={cell_width}
      height={cell_height - 5.0}
    />
    match cell.mark {
      :letter(letter) => <text class="letter" x={cell_width / 2.0} y="34.5">"{Char(letter)}"</text>
      :sign(place) => <PressedSign sign={game.list.signs[place]}/>
    }
    if index == @first_word_at and index > 0 {
      <g class="double"><Divider x={-4.5}/><Divider x={4.5}/></g>
    } else if cell.starts_line() {
      <Divider x={0.0}/>
    }
  </g>
}

view Divider(x: F64) {
  <path class="divider" d="M{x - 3.5} 2h7l-2.3 8L{x} {cell_height}L{x - 1.2} 10Z"/>
}

view PressedSign(sign: Sign) {
  <g
    class="sign pigment-{sign.pigment}"
    data-run={sign.run}
    transform="translate(4 7.5) scale({sign_size / glyph_size})"
  >
    <g class="pressed"><Dab shape={sign.shape()}/></g>
  </g>
}

// A definition is washed with its sign's pigment, and its head points to the marks that explain it.
view DefinitionBand(cell: Cell) {
  sign = game.list.get(cell.span.text) else panic("every definition is of a sign in the list")

  <rect class="band pigment-{sign.pigment}" y="1.5" width={cell_width} height={cell_height - 2.0}/>
  if cell.part == :definition and cell.span.from == 0 { <path class="means" d="M-1 19l7 6l-7 6Z"/> }
}
