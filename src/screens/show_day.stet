// The reply to `show`, which ends with the next spring's loft.
import ../game { Entry, Game, Results, pocket_money }
import ../names
import ./perches
import ./phrases { coins }
import ./portrait

pub fn report(game: Game, results: Results) -> Text {
  """
    {judging(game, results)}

    Spring comes round, with {coins(pocket_money)} of pocket money.
    {perches.overview(game.loft)}
    """
}

fn judging(game: Game, results: Results) -> Text {
  var standings = results.rivals.map(showing => (showing.score, "{showing.rival.title}'s bird"))
  var verdict = "You had no bird to enter."
  if results.entry is some(entry) {
    name = names.name(game.loft.records, entry.bird)
    standings.insert(0, (entry.score, "your {name}"))
    verdict = match entry.award {
      :champion => celebration(game, entry)
      :first | :second | :third =>
        "{name} comes {entry.award.name}, and wins {coins(entry.award.prize)}."
      :unplaced => "The judge walks past {name} without slowing down."
    }
  }

  standings.sort_by(((score, _)) => -score)
  var lines: List<Text> = ["The autumn show of year {results.year}:"]
  for (score, bird) in standings { lines.push("{"{score}".pad_start(5)}  {bird}") }
  lines.push(verdict)
  lines.join("\n")
}

fn celebration(game: Game, entry: Entry) -> Text {
  name = names.name(game.loft.records, entry.bird)
  challenge = if entry.score == 100 {
    "A perfect bird. The judge takes off his hat."
  } else {
    "Breed in red and pearl for a perfect 100, or quit while you're ahead."
  }

  """

    {portrait.draw(game.loft.records[entry.bird].looks)}

    *** {name} is SHOW CHAMPION, and wins {coins(entry.award.prize)}! ***
    {challenge}
    """
}
