test "a parent's strands are spliced as often as the map says" {
  // Lace, squint and red are all on one strand, with gaps of 8% and 30%.
  parent = each(7, 7 * 8)
  expect List.filled_by(8, strand => passed_on(:first, parent, strand))
    == [92 * 70, 8 * 70, 8 * 30, 92 * 30, 92 * 30, 8 * 30, 8 * 70, 92 * 70]
}

test "every chick has some makeup" (chromosome: Chromosome, sire: Makeup, dam: Makeup) {
  expect raised(chromosome, sire, dam, makeups_where(_ => true)) == all_chicks
}

test "a third of ordinary strands have the feather with its flaw, and a third any color" {
  expect List.filled_by(8, strand => in_stock(:second, strand)) == [4, 0, 0, 2, 2, 0, 0, 1]
  expect List.filled_by(8, strand => in_stock(:third, strand)) == [4, 0, 0, 2, 0, 0, 0, 0]
}
