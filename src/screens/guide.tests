test "the map gives each gene's points, and its distance from the one above" {
  expect gene_map().contains("""
    Chromosome 3
      o crest  +15  a crest on the head    shows with two copies
      |  12% cross over
      o wry    -12  a crooked tail         shows with two copies
    """)
}

test "the guide fits a terminal" {
  for line in each(gene_map(), "{introduction}").lines() { expect line.size <= 80 }
}

test "help gives a long usage its own line" {
  expect help().contains("""
      odds [NAME]             estimate what one bird carries, or the whole loft
      forecast NAME [NAME [CHICKS]]
                              estimate a pair's chicks, or compare a bird's mates
    """)
}
