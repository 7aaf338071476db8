// The run of letters that the pupil is thinking of giving a sign.
import ./appraisal
import ./game

pub var draft = ""

pub live letters: Text = @draft.trim().upper_ascii()
pub live forecast = appraisal.forecast(game.lesson.words, game.list, @letters)

pub fn write(text: Str) { @draft = text }

pub fn invent() {
  game.invent(@letters) catch _ { return }  // The forecast already says why it's refused.
  write("")
}
