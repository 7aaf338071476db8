// The tablet, with every mark in its place.
import ./clay { Clay }
import ./game
import ./layout { Cell, cell_height, cell_width }

live cells = layout.cells_of(game.tablet)

// There's always room for the plain letters, so the page doesn't jump as the lesson shrinks.
live height = layout.height(max(game.space, game.lesson.letter_count()))

pub view TabletView() {
  <div class="tablet">
    <Clay capacity={game.lesson.capacity} height={@height}/>
    <svg
      class="marks"
      key={game.lesson.id}
      viewBox="0 0 {layout.width} {@height}"
      role="img"
      aria-label="The tablet, with {game.space} marks and room for {game.lesson.capacity}"
    >
      for index, cell in @cells key cell.id() { <PlacedMark cell={cell} index={index}/> }
    </svg>
  </div>
}

view PlacedMark(cell: Cell, index: Int) {
  live corner = layout.corner(index, game.lesson.capacity)

  <g
    class="cell {cell.part.name}"
    class.spilled={index >= game.lesson.capacity}
    style.translate="{@corner.x}px {@corner.y}px"
  >
    if cell.mark is :letter(letter) {
      <text class="letter" x={cell_width / 2.0} y="33.5">"{Char(letter)}"</text>
    }
    if cell.ends_line() {
      <path
        class="divider"
        d="M{cell_width - 3.0} 3h6l-2.2 7L{cell_width} {cell_height - 1.0}l-0.8 -39Z"
      />
    }
  </g>
}
