// The replies to `market`, `buy` and `sell`.
import unicode
import ../game { Game, asking_price }
import ../names
import ../records { Id, Record }
import ../show
import ./chart
import ./phrases { appearance, coins, name_list }

pub fn lots(game: Game) -> Text {
  if game.market.all(lot => lot is none) { return "The dealer is sold out until next spring." }
  var rows: List<List<Text>> = [["Lot", "Sex", "Coins", "Pts", "Looks"]]
  for at, lot in game.market {
    bird = lot else continue
    looks = bird.looks()
    rows.push([
      "{at + 1}",
      bird.sex.name,
      "{asking_price(looks)}",
      "{show.score(looks)}",
      appearance(looks),
    ])
  }

  "The dealer has these ordinary birds:\n{unicode.format_table(rows, []).trim_end()}"
}

pub fn bought(records: [Record], id: Id) -> Text {
  price = coins(asking_price(records[id].looks))
  "You pay {price}, and name the bird {names.name(records, id)}.\n{chart.draw(records, [id])}"
}

const screen_width = 80

pub fn sold(records: [Record], birds: [Id], earned: Int) -> Text {
  in_full = "You sell {name_list(records, birds)} for {coins(earned)}."
  if in_full.size <= screen_width { return in_full }
  "You sell {birds.size} birds for {coins(earned)}."
}
