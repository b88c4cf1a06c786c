// Plays games through the lines that a player types.
import ../game { Game }
import ../session { respond }

// Every line has to be accepted.
pub fn after(take game: Game, lines: [Str]) -> Game {
  for line in lines { expect respond(edit game, line) is :answer(_) }
  game
}

// Returns the answer to a line, which has to be accepted, and leaves the game as it was.
pub fn ask(game: Game, line: Str) -> Text {
  var asked = copy game
  :answer(text) = respond(edit asked, line) else panic("the line is accepted")
  text
}
