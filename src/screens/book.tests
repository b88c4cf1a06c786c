import ../game { Game }
import ../helpers/birds { chick, stock }

test "the findings show each strand, with the evidence for what's certain" {
  var records = [stock([]), stock([:red, :crest, :wry]), chick(0, 1, [:crest])]
  records[2].tests[Int(Gene.pearl)] = 1
  expect findings(records, 2).trim_end() == """
                  Gene    From sire  From dam  Copies  Evidence
    Chromosome 1  lace    no         no        0       its looks
                  squint  no         no        0       its looks
                  red     no         yes       1       its parent Basil shows it
    Chromosome 2  muffs   no         no        0       its looks
                  webbed  no         no        0       its relatives
                  pearl   ?          ?         1       a lab test
    Chromosome 3  crest   yes        yes       2       its looks
                  wry     no         yes       1       its parent Basil shows it
    """

  one = Bounds { least: 1, most: 1 }
  expect evidence(records, 0, :crest, one) == "its chick Cedric shows it"
  expect evidence(records, 0, :wry, one) == "it goes with crest"
}

test "a page names parents, grandparents and chicks" {
  records = [stock([]), stock([]), chick(0, 1, []), stock([]), chick(2, 3, []), chick(2, 3, [])]
  expect family(records, 4) == ["Sire: Cedric, of Alfie and Basil", "Dam: Digby, of ordinary stock"]
  expect family(records, 3) == ["Year 1, with Cedric: Edgar, Felix"]
}

test "selling a bird changes nothing in the studbook but the word sold" (seed: u32) {
  var game = Game.new(seed)
  _ = game.pair(0, 1, 6)
  _ = game.hatch()
  kept = copy game.loft
  _ = game.sell(0)
  _ = game.sell(6)

  for id in 0..12 {
    expect page(game.loft, id).contains(" and since sold") == (id == 0 or id == 6)
    expect page(game.loft, id).replace(" and since sold", "") == page(kept, id)
  }

  expect index(game.loft).count("sold") == 2 and index(game.loft).count("Alfie and Bess") == 6
}
