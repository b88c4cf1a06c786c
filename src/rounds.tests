import ./genes { Gene }
import ./helpers/birds { chick, stock }

fn counts(records: [Record], id: Id, gene: Gene) -> Text {
  odds = estimate(records, [id])
  List.filled_by(3, copies => odds[0].of_copies(gene, copies).words()).join(" ")
}

test "ordinary stock is weighed by its looks" {
  expect counts([stock([])], 0, each(:red, :pearl, :crest, :wry)) == "50% 50% never"
  expect counts([stock([:lace, :squint])], 0, :lace) == "never 80% 20%"
}

test "each blue chick of a red mate halves the odds of red, but no number of them rules it out" {
  (chicks, expected) = each((1, "67% 33% never"), (4, "94% 6% never"), (1200, ">99% <1% never"))
  (sire, dam) = each((0, 1), (1, 0))
  records = [stock([]), stock([:red])] + List.filled(chicks, chick(sire, dam, []))
  expect counts(records, 0, :red) == expected
}

test "a chick's lab result counts in a test mating" {
  var tested = chick(0, 1, [])
  tested.tests[Int(Gene.red)] = 0
  expect counts([stock([]), stock([]), tested], 0, :red) == "67% 33% never"
}

test "a parent's test matings reach its chicks" {
  family: List<Record> = [stock([]), stock([]), chick(0, 1, []), stock([:red])]
  expect counts(family, 2, :red) == "60% 40% never"
  expect counts(family + List.filled(6, chick(0, 3, [])), 2, :red) == "75% 25% never"
  expect counts(family + [chick(0, 3, [:red])], 2, :red) == "43% 57% never"
}
