import ./helpers/birds { stock }

// The birds are Alfie, Basil and Cedric.
fn parsed(line: Str) -> Command? { parse(line, [stock([]), stock([]), stock([])]) }

test "commands are read in any case, and with any spacing" {
  expect parsed(" \t") is none
  expect parsed("HATCH") == :hatch
  expect parsed("  pair basil\tALFIE ") == :pair(1, 0, 4)
  expect parsed("pair Alfie Basil 6") == :pair(0, 1, 6)
  expect parsed("sell Cedric, Alfie, cedric") == :sell([2, 0])
}

test "each kind of mistake is told apart" {
  expect parsed("fly away") fails :unknown_verb("fly")
  expect parsed("sell") fails :usage(:sell)
  expect parsed("hatch now") fails :usage(:hatch)
  expect parsed("sell Alfie Alf") fails :unknown_bird("Alf")
  chicks = each("0", "7", "-1", "two", "99999999999999999999")
  expect parsed("pair Alfie Basil {chicks}") fails :bad_brood
}
