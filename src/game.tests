import ./loft { loft_with_champions, true_copies, with_other_genes }

// A game that the player couldn't tell from this one, though only the kept birds have the same
// genes.
pub fn twin_of(game: Game, kept: [Id], edit rng: Rng) -> Game {
  stock = newcomers(100, edit rng)
  market = game.market.map(
    lot => lot.map(
      bird => stock.first_where(other => other.sex == bird.sex and other.looks() == bird.looks())
        else bird
    )
  )
  Game { ..game, loft: with_other_genes(game.loft, kept, edit rng), market }
}

pub fn game_with_champions() -> Game { Game { ..Game.new(1), loft: loft_with_champions() } }

test "a game starts in spring with three cocks and three hens" (seed: u32) {
  game = Game.new(seed)
  expect game.season == :spring and game.loft.perches.size == 6
  expect game.loft.records.count(record => record.sex == :hen) == 3
}

test "a year is pairing, hatching and then the show" (seed: u32) {
  var game = Game.new(seed)
  expect game.hold_show() fails :wait_for(:autumn)
  _ = game.pair(0, 1, 4)
  expect game.hatch() == [6, 7, 8, 9]
  expect game.pair(2, 3, 1) fails :wait_for(:spring)
  expect game.hatch() fails :wait_for(:spring)

  some(entry) = game.hold_show().entry else panic("the loft has birds")
  expect game.loft.records.all(record => show.score(record.looks) <= entry.score)
  expect game.year == 2 and game.season == :spring
  expect game.coins == 25 + entry.award.prize + 4
}

test "the first champion is remembered, though it's sold and another wins" {
  var game = game_with_champions()
  for (year, bird) in [(1, 4), (2, 3)] {
    _ = game.hatch()
    results = game.hold_show()
    expect results.year == year and results.entry == Entry { bird, score: 90, award: :champion }
    expect game.sell(bird) == 4
  }

  _ = game.hatch()
  expect game.hold_show().entry is some(entry) and entry.score == 88 and entry.award != :champion
  expect game.first_champion == Championship { bird: 4, year: 1 }
  expect game.coins == 25 + 2 * (25 + 4) + 10 + 3 * 4
}

test "an empty loft sits the show out, and still gets pocket money" {
  var game = Game.new(1), earned = 0
  for id in 0..6 { earned += game.sell(id) }
  expect game.sell(0) fails :sold(0)
  expect game.hatch().is_empty() and game.hold_show().entry is none
  expect earned >= 6 and game.coins == 25 + earned + 4
}

test "each lot is sold once, and the dealer restocks in spring" (seed: u32) {
  var game = Game { ..Game.new(seed), coins: 100 }
  some(bird) = game.market[1] else panic("the market starts full")
  expect game.buy(2) == 6 and game.coins == 100 - asking_price(bird.looks())
  expect game.loft.records[6].looks == bird.looks() and game.loft.records[6].sex == :hen
  expect game.buy(each(2, 0, 5, Int.min_value())) fails :not_for_sale

  _ = game.hatch()
  _ = game.hold_show()
  expect game.buy(2) == 7
}

test "buying takes coins and a free perch" {
  var poor = Game { ..Game.new(1), coins: 5 }
  expect poor.buy(1) fails :too_dear(_)

  var full = Game.new(1)
  _ = full.pair(0, 1, 6)
  _ = full.hatch()
  expect full.buy(1) fails :no_room(1)
  expect full.coins == 25 and full.market[0] is not none
}

test "each year's market has every fancy gene on three strands, so none is lost for good" (
  seed: u32,
) {
  var game = Game.new(seed)
  for _ in 0..5 {
    birds = game.market.filter_map(lot => lot)
    expect birds.map(bird => bird.sex) == [:cock, :hen, :cock, :hen]
    for gene in Gene.all { expect birds.sum(bird => true_copies(bird, gene)) == 3 }
    _ = game.hatch()
    _ = game.hold_show()
  }
}
