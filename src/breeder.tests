// Whole games, played by a breeder who types commands and goes only by the studbook.
import ./game { Game }
import ./genes { Gene, neighbor }
import ./names
import ./records { Id }
import ./session
import ./show
import ./studbook { deduce, must_have_clean_strand }

const feathers: List<Gene> = [:lace, :muffs, :crest]

fn say(edit game: Game, verb: Str, birds: [Id], rest: Str = "") {
  line = "{verb} {birds.map(id => names.name(game.loft.records, id)).join(" ")} {rest}"
  _ = session.respond(edit game, line)
}

// How far along a bird is toward breeding true for a feather without its flaw.
fn promise(game: Game, id: Id, feather: Gene) -> Int {
  wanted = deduce(game.loft.records, id, feather).copies
  unwanted = deduce(game.loft.records, id, neighbor(feather) else panic("a feather")).copies
  if must_have_clean_strand(game.loft.records, id, feather) {
    return 12 + 2 * (wanted.least + wanted.most) - unwanted.least - unwanted.most
  }

  // A crossover can only help a bird that has a strand without the flaw.
  if wanted.least == 0 { return wanted.most }
  if unwanted.most < 2 { 7 } else if unwanted.least < 2 { 4 } else { 2 }
}

// Makes the pair whose birds do best between them on all three feathers.
fn pair_best(edit game: Game) {
  free = game.loft.perches.filter(id => not game.loft.is_paired(id))
  promises = free.map(id => feathers.map(feather => promise(game, id, feather)))
  var options = List<(Int, Id, Id)>()
  for a, cock in free {
    for b, hen in free {
      if game.loft.records[cock].sex is :cock and game.loft.records[hen].sex is :hen {
        worth = [0, 1, 2].sum(
          at => promises[a][at] + promises[b][at] + 2 * max(promises[a][at], promises[b][at])
        )
        options.push((worth, cock, hen))
      }
    }
  }

  if options.max() is some((_, cock, hen)) { say(edit game, "pair", [cock, hen]) }
}

fn play_year(edit game: Game, is_careful: Bool) {
  if is_careful { restock(edit game) }
  for _ in 0..2 {
    if is_careful { pair_best(edit game) } else { pair_youngest(edit game) }
  }

  say(edit game, "sell", game.loft.perches.filter(id => not game.loft.is_paired(id)))
  for lot in 1..=4 {
    if game.loft.perches.size + game.loft.expected_chicks() < 12 {
      say(edit game, "buy", [], "{lot}")
    }
  }

  say(edit game, "hatch", [])
  say(edit game, "show", [])
  if is_careful { use_the_lab(edit game) }
}

// If the loft has lost a feather, or is stuck with its flaw, buys a bird that can help and pairs
// it.
fn restock(edit game: Game) {
  for feather in feathers {
    flaw = neighbor(feather) else panic("a feather has a flaw")
    is_lost = game.loft.perches.all(id => promise(game, id, feather) <= 1)
    is_stuck = game.loft.perches.all(id => game.loft.records[id].looks.at(flaw) == :full)
    at = game.market.find_where(
      lot => lot is some(bird)
        and ((is_lost and bird.looks().at(feather) != :plain)
          or (is_stuck and bird.looks().at(flaw) == :plain))
    ) else continue

    ranked = game.loft.perches.sorted_by(id => show.score(game.loft.records[id].looks))
    say(edit game, "sell", ranked.first_items(1))
    bought = game.loft.records.size
    say(edit game, "buy", [], "{at + 1}")
    sex = game.loft.records.get(bought)?.sex else return
    mate = ranked.last_where(id => game.loft.records[id].sex != sex) else return
    say(edit game, "pair", [bought, mate])
    return
  }
}

// Looks for a clean strand in birds that are sure to have the feather, but keeps coins for the
// market.
fn use_the_lab(edit game: Game) {
  for id in game.loft.perches.reversed() {
    for feather in feathers {
      if promise(game, id, feather) == 7
          and game.coins >= 30
          and neighbor(feather) is some(flaw)
          and flaw.dominance is :recessive {
        say(edit game, "test", [id], flaw.name)
      }
    }
  }
}

fn pair_youngest(edit game: Game) {
  free = game.loft.perches.filter(id => not game.loft.is_paired(id))
  cock = free.last_where(id => game.loft.records[id].sex is :cock) else return
  hen = free.last_where(id => game.loft.records[id].sex is :hen) else return
  say(edit game, "pair", [cock, hen])
}

// Returns the years in which the games that were won within twenty years were won.
fn winning_years(games: Int, is_careful: Bool) -> List<Int> {
  var years = List<Int>()
  for seed in 0..games {
    var game = Game.new(seed)
    while game.year <= 20 and game.first_champion is none { play_year(edit game, is_careful) }
    if game.first_champion is some(champion) { years.push(champion.year) }
  }

  years.sorted()
}

test "care usually breeds a champion, though not at once" {
  set_time_limit(120s)
  years = winning_years(12, is_careful: true)
  expect years.size >= 7 and years[years.size / 2] >= 5
}

test "luck alone doesn't" {
  set_time_limit(120s)
  expect winning_years(6, is_careful: false).is_empty()
}
