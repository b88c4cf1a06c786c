test "a game starts in spring with three cocks and three hens" (seed: u32) {
  game = Game.new(seed)
  expect game.season == :spring and game.loft.perches.size == 6
  expect game.loft.records.count(record => record.sex == :hen) == 3
}

test "a year is pairing, hatching and then the show" (seed: u32) {
  var game = Game.new(seed)
  expect game.hold_show() fails :wait_for(:autumn)
  _ = game.pair(0, 1, 4)
  expect game.hatch() == [6, 7, 8, 9]
  expect game.pair(2, 3, 1) fails :wait_for(:spring)
  expect game.hatch() fails :wait_for(:spring)

  some(entry) = game.hold_show().entry else panic("the loft has birds")
  expect game.loft.records.all(record => show.score(record.looks) <= entry.score)
  expect game.year == 2 and game.season == :spring
  expect game.coins == 12 + entry.award.prize + 4
}

test "an empty loft sits the show out, and still gets pocket money" {
  var game = Game.new(1), earned = 0
  for id in 0..6 { earned += game.sell(id) }
  expect game.sell(0) fails :sold(0)
  expect game.hatch().is_empty() and game.hold_show().entry is none
  expect earned >= 6 and game.coins == 12 + earned + 4
}
