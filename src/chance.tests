fn words(yes: Nat, no: Nat) -> Text { Tally { yes, no }.chance().words() }

test "a chance is the nearest percent, with a half going up" {
  (yes, no, printed) = each(
    (0, 5, "never"),
    (1, 200, "<1%"),
    (1, 199, "1%"),
    (1, 7, "13%"),
    (1, 2, "33%"),
    (2, 1, "67%"),
    (198, 1, "99%"),
    (199, 1, ">99%"),
    (5, 0, "sure"),
  )
  expect words(Nat.from_u64(u64(yes)), Nat.from_u64(u64(no))) == printed
}

test "a long shot is still possible, however long" {
  weights = shortened([Nat.from_u64(1).shl(each(0, 3000)), Nat.from_u64(1).shl(90_000)])
  expect words(weights[0], weights[1]) == "<1%"
  expect words(weights[1], weights[0]) == ">99%"
}

test "once weights are shortened, a half still goes up, and a little less goes down" {
  unit = Nat.from_u64(3).pow(each(2000..2010))
  half = shortened([unit, times(unit, 7), Nat.zero()])
  expect half[0].bit_length() == kept_bits and half[2].is_zero()
  expect words(half[0], half[1]) == "13%"

  less = shortened([unit, times(unit, 7).add(unit.shr(100))])
  expect words(less[0], less[1]) == "12%"
}

fn in_tens(yes: Nat, no: Nat) -> Chance { Tally { yes, no }.chance(:tens) }

test "a chance is rounded just once to the nearest ten percent, with a half going up" {
  (thousandths, percent) =
    each((1, 0), (49, 0), (50, 10), (246, 20), (250, 30), (949, 90), (950, 100), (999, 100))
  (yes, no) = (Nat.from_u64(u64(thousandths)), Nat.from_u64(u64(1000 - thousandths)))
  expect in_tens(yes, no) == :about(percent)
}

test "once weights are shortened, 25% still goes up to 30%, and a little less goes down" {
  unit = Nat.from_u64(3).pow(each(2000..2010))
  half = shortened([unit, times(unit, 3)])
  expect in_tens(half[0], half[1]) == :about(30)

  less = shortened([unit, times(unit, 3).add(unit.shr(100))])
  expect in_tens(less[0], less[1]) == :about(20)
}
