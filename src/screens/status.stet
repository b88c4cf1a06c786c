// Says how the game stands, after each reply and at its end.
import ../game { Game }
import ../loft { Loft, perch_count }
import ../names { name }
import ../records { Sex }
import ./phrases { coins }

// Follows every reply, in place of a prompt.
pub fn line(game: Game) -> Text {
  missing = game.loft.missing_perches()
  next = if game.season is :autumn {
    "show"
  } else if game.loft.pairs.is_empty() {
    if can_breed(game.loft) { "pair" } else { "market, or hatch" }
  } else if missing > 0 {
    "sell {missing}"
  } else {
    "hatch {game.loft.expected_chicks()}"
  }

  "[year {game.year}, {game.season.name} | {game.loft.perches.size} of {perch_count} perches"
    + " | {coins(game.coins)} | next: {next}]"
}

fn can_breed(loft: Loft) -> Bool {
  Sex.all.all(sex => loft.perches.any(id => loft.records[id].sex == sex))
}

pub fn farewell(game: Game) -> Text {
  champion =
    game.first_champion else return "You close the loft in year {game.year}, with no champion yet."
  bird = name(game.loft.records, champion.bird)
  "You close the loft. Your first champion was {bird}, in year {champion.year}."
}
