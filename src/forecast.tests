import ./helpers/birds { genome, stock }
import ./records { Record }
import ./rounds { estimate }

test "a whole brood comes from the same parents' strands" {
  // The sire carries red half the time, so no brood makes a red chick likelier than that.
  parents = estimate([stock([]), stock([:red])], [0, 1])
  red = Outcome.shows(:red, :full)
  expect each_chick(parents[0], parents[1], red) == :about(25)
  (chicks, percent) = each((1, 25), (2, 38), (3, 44), (4, 47), (5, 48), (6, 49))
  expect at_least_one(parents[0], parents[1], red, chicks) == :about(percent)
}

test "a champion needs luck on all three chromosomes" {
  carrier = Record { ..stock([]), looks: genome(Gene.all, []).looks() }
  birds = estimate([carrier, carrier, stock([:lace, :squint])], [0, 1, 2])
  expect at_least_one(birds[0], birds[1], :champion, 6) == :about(0)
  expect at_least_one(birds[0], birds[2], :champion, 6) == :impossible
}
