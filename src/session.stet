// Answers one line of the player's at a time. The words of every reply are in screens/.
import ./commands { Command, Mistake }
import ./game { Game }
import ./genes { Gene }
import ./loft { are_broods_of, is_pair_of, pairs_without }
import ./names { name }
import ./records { keeps_ancestry, keeps_results, only_adds_birds, only_adds_result }
import ./screens/book
import ./screens/estimates
import ./screens/guide
import ./screens/hatching
import ./screens/lab
import ./screens/market
import ./screens/perches
import ./screens/refusals
import ./screens/show_day
import ./typed { has_name_at, has_verb, orders_pair, orders_sale, orders_test, words_of }

pub type Reply = answer(Text) | refusal(Text) | silence | goodbye

pub fn respond(edit current: Game, line: Str) -> Reply uses nothing {
  spec before = old current.loft

  // A command is carried out in full, or not at all.
  claim if result is not :answer(_) { identical(current, old current) }

  // Asking for odds or a forecast changes nothing, not even the luck that's to come.
  claim if has_verb(line, "odds") or has_verb(line, "forecast") { identical(current, old current) }

  // A sale changes no record, and so no chance.
  claim if has_verb(line, "sell") { current.loft.records == before.records }

  // No command erases a bird's ancestry, or a lab result.
  claim keeps_ancestry(before.records, current.loft.records)
  claim keeps_results(before.records, current.loft.records)

  // No bird leaves the loft unless the line is "sell", with that bird's name after it.
  claim every id in before.perches {
    current.loft.perches.has(id) or orders_sale(line, name(before.records, id))
  }

  // A sale that's accepted takes a bird off its perch for each name, and puts none on one.
  claim if result is :answer(_) and has_verb(line, "sell") {
    (every id in current.loft.perches { before.perches.has(id) })
      and every at in 1..words_of(line).size {
        any id in before.perches {
          has_name_at(line, at, name(before.records, id)) and not current.loft.perches.has(id)
        }
      }
  }

  // A lab test is paid for, and records the one result that the line orders. No other command puts
  // a hidden gene in the records. The fee is written as 12 and not `lab_fee`, so that a slip in the
  // constant is caught.
  claim if result is :answer(_) and has_verb(line, "test") {
    current.coins == old current.coins - 12 and any id in 0..before.records.size, gene: Gene {
      orders_test(line, name(before.records, id), gene)
        and only_adds_result(before.records, current.loft.records, id, gene)
    }
  } else {
    only_adds_birds(before.records, current.loft.records)
  }

  // A pair is made only as the line orders, and stays as it is until it's parted or hatches.
  claim if result is :answer(_) and has_verb(line, "pair") {
    current.loft.pairs.last() is some(pair)
      and current.loft.pairs == before.pairs + [pair]
      and orders_pair(
        line,
        name(before.records, pair.parents.sire),
        name(before.records, pair.parents.dam),
        pair.chicks,
      )
  } else if result is :answer(_) and has_verb(line, "unpair") {
    any id in 0..before.records.size {
      has_name_at(line, 1, name(before.records, id))
        and current.loft.pairs == pairs_without(before.pairs, id)
    }
  } else if result is :answer(_) and has_verb(line, "hatch") {
    current.loft.pairs.is_empty()
  } else {
    current.loft.pairs == before.pairs
  }

  // Each pair raises just the chicks that were asked of it, and no other command makes a chick.
  claim if result is :answer(_) and has_verb(line, "hatch") {
    are_broods_of(current.loft.records[before.records.size..], before.pairs)
  } else {
    every id in before.records.size..current.loft.records.size {
      current.loft.records[id].parents is none
    }
  }

  // Working on a copy is what undoes the first sales of a list whose last one is refused.
  var next = copy current
  text = {
    command = commands.parse(line, current.loft.records) else return :silence
    carry_out(edit next, command) else return :goodbye
  } catch e {
    return :refusal(match e {
      Mistake(mistake) => refusals.of_mistake(mistake)
      loft.Refusal(refusal) => refusals.of_loft(current.loft.records, refusal)
      game.Refusal(refusal) => refusals.of_game(current, refusal)
    })
  }

  current = next
  :answer(text)
}

// Returns none if the player is leaving.
fn carry_out(edit game: Game, command: Command) -> Text? {
  // No bird leaves the loft unless the player names it in a sale.
  claim every id in old game.loft.perches {
    game.loft.perches.has(id) or (command is :sell(ids) and ids.has(id))
  }

  // The rest are parts of the claims on `respond`, which prove much sooner with them.
  claim if succeeds and command is :hatch {
    are_broods_of(game.loft.records[old game.loft.records.size..], old game.loft.pairs)
      and game.loft.pairs.is_empty()
  }

  claim if succeeds and command is :pair(one, other, chicks) {
    game.loft.pairs.last() is some(pair)
      and game.loft.pairs == old game.loft.pairs + [pair]
      and is_pair_of(pair, one, other, chicks)
  }

  claim if succeeds and command is :unpair(id) {
    game.loft.pairs == pairs_without(old game.loft.pairs, id)
  }

  claim command is :pair(_, _, _) | :unpair(_) | :hatch or game.loft.pairs == old game.loft.pairs
  claim if command is not :hatch {
    every id in (old game.loft.records.size)..game.loft.records.size {
      game.loft.records[id].parents is none
    }
  }

  claim if succeeds and command is :sell(ids) {
    (every id in game.loft.perches { (old game.loft.perches).has(id) }) and every id in ids {
      (old game.loft.perches).has(id) and not game.loft.perches.has(id)
    }
  }

  // The 12 is the lab's fee, written out as it is on `respond`.
  claim if succeeds and command is :test(id, gene) {
    game.coins == old game.coins - 12
      and only_adds_result(old game.loft.records, game.loft.records, id, gene)
  }

  claim if command is :loft_odds | :odds(_) | :forecast(_, _, _) | :mates(_) {
    identical(game, old game)
  }

  claim if command is :sell(_) { game.loft.records == old game.loft.records }
  claim keeps_results(old game.loft.records, game.loft.records)
  claim if command is not :test(_, _) { only_adds_birds(old game.loft.records, game.loft.records) }

  match command {
    :loft => perches.overview(game.loft)
    :pair(one, other, chicks) => {
      pair = game.pair(one, other, chicks)
      perches.paired(game.loft.records, pair)
    }
    :unpair(id) => {
      pair = game.unpair(id)
      perches.unpaired(game.loft.records, pair)
    }
    :sell(ids) => {
      var earned = 0
      for id in ids { earned += game.sell(id) }
      market.sold(game.loft.records, ids, earned)
    }
    :hatch => {
      chicks = game.hatch()
      hatching.hatched(game.loft.records, chicks)
    }
    :show => {
      results = game.hold_show()
      show_day.report(game, results)
    }
    :index => book.index(game.loft)
    :page(id) => book.page(game.loft, id)
    :loft_odds => estimates.perches(game.loft.records, game.loft.perches)
    :odds(id) => estimates.bird(game.loft.records, id)
    :forecast(one, other, chicks) =>
      estimates.brood(game.loft.records, game.loft.as_parents(one, other), chicks)
    :mates(id) => estimates.mates(game.loft.records, id, game.loft.possible_mates(id))
    :test(id, gene) => {
      before = copy game.loft.records
      copies = game.lab_test(id, gene)
      lab.report(before, game.loft, id, gene, copies)
    }
    :market => market.lots(game)
    :buy(lot) => {
      id = game.buy(lot)
      market.bought(game.loft.records, id)
    }
    :genes => guide.gene_map()
    :help => guide.help()
    :quit => none
  }
}
