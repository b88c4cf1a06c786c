import ../helpers/birds { chick, stock }
import ../helpers/printed { charted }

test "the chart has a column for each gene, grouped by chromosome" {
  records = [stock([:lace, :squint]), stock([]), chick(0, 1, [:crest, :pearl])]
  expect draw(records, [0, 2]) == """
    Name   Sex  Pts | lace  squint red | muffs webbed pearl | crest  wry
    Alfie  cock  48 | SHOWS SHOWS  ?   | -     -      must  | must   must
    Cedric cock  65 | -     -      ?   | -     -      SHOWS | SHOWS* ?
    """
}

test "the chart of odds has a chance in place of each question mark" {
  records = [stock([:lace, :squint]), stock([]), chick(0, 1, [:crest, :pearl])]
  expect draw(records, [0, 2], :odds) == """
    Name   Sex  Pts | lace  squint red | muffs webbed pearl | crest  wry
    Alfie  cock  48 | SHOWS SHOWS  50% | -     -      must  | must   must
    Cedric cock  65 | -     -      40% | -     -      SHOWS | SHOWS* 90%
    """
}

test "a row changes when it gains a star, though every cell stays the same" {
  earlier = [stock([:lace, :squint]), stock([:lace, :squint]), chick(0, 1, [:lace, :squint])]
  var later = copy earlier
  later[2].tests[Int(Gene.squint)] = 1
  later[2].tests[Int(Gene.lace)] = 2
  (was, now) = (deduced_row(earlier, 2), deduced_row(later, 2))
  expect was.cells == now.cells and was != now
}

// After n blue chicks of a red mate, the chance of red is 1 in 2^n + 1.
test "a chance that rounds to 0% isn't called impossible" {
  (chicks, printed) = each((4, "10%"), (5, "<5%"), (400, "<5%"))
  records = [stock([]), stock([:red])] + List.filled(chicks, chick(0, 1, []))
  expect charted(draw(records, [0], :odds), "Alfie", :red) == printed
}

fn with_red(take record: Record, copies: genes.Copies) -> Record {
  record.tests[Int(Gene.red)] = copies
  record
}

// The last chick's red came from bird 0 or from its mate, whose own chance is halved by each
// generation with no red sire. After n of those, bird 0's chance is 2^(n+1) in 2^(n+1) + 1.
test "a chance that rounds to 100% isn't called certain" {
  (generations, printed) = each((3, "90%"), (4, ">90%"), (100, ">90%"))
  var records: List<Record> = [stock([]), with_red(stock([]), 0), stock([])]
  for _ in 0..generations { records.push(chick(1, records.size - 1, [])) }
  records.push(with_red(chick(0, records.size - 1, []), 1))
  expect charted(draw(records, [0], :odds), "Alfie", :red) == printed
}
