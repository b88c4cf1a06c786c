// Answers one line of the player's at a time.
import ./commands { Command, Mistake }
import ./game { Game, pocket_money }
import ./guide
import ./loft
import ./names
import ./pedigree
import ./records { keeps_ancestry, keeps_results }
import ./screens
import ./typed { orders_sale }

pub type Reply = answer(Text) | refusal(Text) | silence | goodbye

pub fn respond(edit current: Game, line: Str) -> Reply uses nothing {
  // A command is carried out in full, or not at all.
  claim if result is not :answer(_) { identical(current, old current) }

  // No command erases a bird's ancestry, or a lab result.
  claim keeps_ancestry(old current.loft.records, current.loft.records)
  claim keeps_results(old current.loft.records, current.loft.records)

  // No bird leaves the loft unless the line is "sell", with that bird's name after it.
  claim every id in old current.loft.perches {
    current.loft.perches.has(id) or orders_sale(line, names.name(old current.loft.records, id))
  }

  // Working on a copy is what undoes the first sales of a list whose last one is refused.
  var next = copy current
  text = {
    command = commands.parse(line, current.loft.records) else return :silence
    carry_out(edit next, command) else return :goodbye
  } catch e {
    return :refusal(match e {
      Mistake(mistake) => screens.mistake(mistake)
      loft.Refusal(refusal) => screens.loft_refusal(current.loft.records, refusal)
      game.Refusal(refusal) => screens.game_refusal(current, refusal)
    })
  }

  current = next
  :answer(text)
}

// Returns none if the player is leaving.
fn carry_out(edit game: Game, command: Command) -> Text? {
  // No bird leaves the loft unless the player names it in a sale.
  claim every id in old game.loft.perches {
    game.loft.perches.has(id) or (command is :sell(ids) and ids.has(id))
  }

  match command {
    :loft => screens.perches(game)
    :pair(one, other, chicks) => {
      pair = game.pair(one, other, chicks)
      screens.paired(game.loft.records, pair)
    }
    :unpair(id) => {
      pair = game.unpair(id)
      "{screens.couple(game.loft.records, pair.parents)} are no longer paired."
    }
    :sell(ids) => {
      var earned = 0
      for id in ids { earned += game.sell(id) }
      sold = ids.map(id => names.name(game.loft.records, id)).join(", ")
      "You sell {sold} for {screens.coins(earned)}."
    }
    :hatch => {
      chicks = game.hatch()
      screens.hatched(game.loft.records, chicks)
    }
    :show => {
      results = game.hold_show()
      "{screens.results(game, results)}\n\nSpring comes round, with {screens.coins(pocket_money)} of pocket money.\n{screens.perches(game)}"
    }
    :index => pedigree.index(game.loft)
    :page(id) => pedigree.page(game.loft, id)
    :test(id, gene) => {
      before = copy game.loft.records
      copies = game.lab_test(id, gene)
      finding = screens.has_copies(game.loft.records, id, gene, copies)
      "The lab finds that {finding}.{screens.studbook_news(before, game.loft)}"
    }
    :market => screens.market(game)
    :buy(lot) => {
      id = game.buy(lot)
      screens.bought(game.loft.records, id)
    }
    :genes => guide.gene_map()
    :help => screens.help()
    :quit => none
  }
}
