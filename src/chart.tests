import ./helpers { chick, stock }

test "the chart has a column for each gene, grouped by chromosome" {
  records = [stock([:lace, :squint]), stock([]), chick(0, 1, [:crest, :pearl])]
  expect draw(records, [0, 2]) == """
    Name   Sex  Pts | lace  squint red | muffs webbed pearl | crest  wry
    Alfie  cock  48 | SHOWS SHOWS  ?   | -     -      must  | must   must
    Cedric cock  65 | -     -      ?   | -     -      SHOWS | SHOWS* ?
    """
}
