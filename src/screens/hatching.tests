import ../helpers/birds { chick, stock }

test "a clean strand is news only when neither parent was known to have one" {
  records = [stock([]), stock([]), chick(0, 1, [:crest]), chick(2, 1, [:crest])]
  news = "A lucky crossover shows up! Cedric has a strand with crest but not wry."
  expect hatched(records, [2]).ends_with(news)
  expect not hatched(records, [3]).contains("crossover")
}
