import ../helpers/birds { stock }

test "the player is warned of a lost feather and of a fixed flaw" {
  records = [stock([:lace, :squint]), stock([])]
  expect Gene.all.filter_map(gene => dead_end(records, [0], gene)) == [
    "All of your birds show squint. A bird from the market may be free of it.",
    "None of your birds carries muffs. Look for it at the market.",
  ]
  expect dead_end(records, [0, 1], each(:lace, :squint, :crest)) is none
}
