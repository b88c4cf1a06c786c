import ./helpers/birds { stock }
import ./rounds { estimate }

test "a bird carries a gene if it has one copy or two" {
  odds = estimate([stock([:lace, :squint])], [0])
  expect odds[0].of_carrying(:lace, :tens) == :certain
  expect odds[0].of_carrying(:red, :tens) == :about(50)
  expect odds[0].of_carrying(:muffs, :tens) == :impossible
}
