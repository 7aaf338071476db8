// Some marks in a line of text, as letters and little signs.
import ./game
import ./glyph { Glyph }
import ./marks { Mark }

pub view MarksView(marks: List<Mark>) {
  for order, mark in marks key order {
    match mark {
      :letter(letter) => <span>"{Char(letter)}"</span>
      :sign(place) => <Glyph sign={game.list.signs[place]}/>
    }
  }
}
