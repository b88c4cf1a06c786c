import ./helpers/birds { chick, stock }

test "a clean strand is news only when neither parent was known to have one" {
  records = [stock([]), stock([]), chick(0, 1, [:crest]), chick(2, 1, [:crest])]
  news = "A lucky crossover shows up! Cedric has a strand with crest but not wry."
  expect hatched(records, [2]).ends_with(news)
  expect not hatched(records, [3]).contains("crossover")
}

test "the player is warned of a lost feather and of a fixed flaw" {
  records = [stock([:lace, :squint]), stock([])]
  expect Gene.all.filter_map(gene => dead_end(records, [0], gene)) == [
    "All of your birds show squint. A bird from the market may be free of it.",
    "None of your birds carries muffs. Look for it at the market.",
  ]
  expect dead_end(records, [0, 1], each(:lace, :squint, :crest)) is none
}

test "a market bird that shows many genes still fits on one line" {
  expect market(Game.new(2828134149)).lines().all(line => line.size <= 80)
}
