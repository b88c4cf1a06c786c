// Chances, and the weights that they're worked out from.
//
// Only the ratios of weights matter, so they're whole numbers of any size, and are never divided.
// Floats would round a long shot down to nothing, and put an exact 12.5% on either side of the
// half.
import big { Nat }

pub type Percent = Int where 0 <= it <= 100

// What a chance is rounded to.
pub table Rounding | percent: u64 {
  ones             | 1
  tens             | 10
}

// Something that's `about` 0% can still happen, and something that's `about` 100% can still fail
// to.
pub type Chance = impossible | about(Percent) | certain

// Whether the chance leaves room for the fact.
pub spec fn admits(chance: Chance, fact: Bool) -> Bool {
  if fact { chance is not :impossible } else { chance is not :certain }
}

pub spec fn has_weight(weights: [Nat], at: Int) -> Bool {
  0 <= at < weights.size and weights[at].value() > 0
}

pub fn Chance.words(self) -> Text {
  match self {
    :impossible => "never"
    :about(0) => "<1%"
    :about(100) => ">99%"
    :about(percent) => "{percent}%"
    :certain => "sure"
  }
}

// The weights of the cases in which something is so, and of those in which it isn't.
pub data Tally { yes: Nat, no: Nat }

// The two have to be independent.
pub fn Tally.and_also(self, other: Tally) -> Tally {
  claim if @yes.value() > 0 and other.yes.value() > 0 { result.yes.value() > 0 }
  claim if @yes.value() > 0 and other.no.value() > 0 { result.no.value() > 0 }
  claim if @no.value() > 0 and other.yes.value() + other.no.value() > 0 { result.no.value() > 0 }

  Tally {
    yes: product(@yes, other.yes),
    no: product(@yes, other.no).add(product(@no, other.yes.add(other.no))),
  }
}

pub fn Tally.chance(self, rounding: Rounding = :ones) -> Chance {
  claim (result is :impossible) == (@yes.value() == 0)
  claim (result is :certain) == (@no.value() == 0)

  if @yes.is_zero() and @no.is_zero() { panic("the records are of real birds") }
  if @yes.is_zero() { return :impossible }
  if @no.is_zero() { return :certain }
  :about(nearest_percent(@yes, @yes.add(@no), rounding))
}

// Exact weights would double in length with each generation, so they're cut to this many bits.
const kept_bits = 256

// That can leave an exact half a hair short, so a shortfall below 2^-128 is forgiven. That's far
// less than the millionth of a percent that NOTES.md allows.
const trusted_bits = 128

// A half goes up.
pub fn nearest_percent(part: Nat, whole: Nat, rounding: Rounding = :ones) -> Percent {
  step = rounding.percent
  raised = times(part, 200).add(times(whole, step)).add(whole.shr(trusted_bits))
  division = raised.div_rem(times(whole, 2 * step)) else panic("something is possible")
  steps = division.quotient.to_u64() else panic("a part is no more than the whole")
  Percent(steps * step)
}

// Scales the weights down together, so that even the lightest keeps `kept_bits` bits.
pub fn shortened(weights: [Nat]) -> List<Nat> {
  claim every at in 0..weights.size {
    if has_weight(weights, at) { has_weight(result, at) }
  }

  lengths = weights.map(weight => weight.bit_length()).filter(length => length > 0)
  shortest = lengths.min() else panic("something is possible")
  excess = max(shortest - kept_bits, 0)
  weights.map(weight => without_low_bits(weight, excess))
}

fn without_low_bits(weight: Nat, count: Size) -> Nat {
  claim if count < big.bit_size(weight.value()) { result.value() > 0 }

  proof long_is_large(weight.value(), count)
  weight.shr(count)
}

proof fn long_is_large(number: Int, bits: Int) {
  claim if 0 <= bits < big.bit_size(number) { big.power(2, bits) <= number }

  if bits > 0 { long_is_large(number / 2, bits - 1) }
}

pub fn product(one: Nat, other: Nat) -> Nat {
  claim if one.value() > 0 and other.value() > 0 { result.value() > 0 }

  one.mul(other)
}

pub fn products(weights: [Nat], factors: [Nat]) -> List<Nat> {
  require factors.size == weights.size

  claim every at in 0..weights.size {
    if has_weight(weights, at) and has_weight(factors, at) { has_weight(result, at) }
  }

  List.filled_by(weights.size, at => product(weights[at], factors[at]))
}

fn times(weight: Nat, factor: u64) -> Nat { product(weight, Nat.from_u64(factor)) }

pub fn weighted_sum(weights: [Nat], factors: [u64]) -> Nat {
  require factors.size == weights.size

  claim every at in 0..weights.size {
    if has_weight(weights, at) and factors[at] > 0 { result.value() > 0 }
  }

  var sum = Nat.zero()
  for at, weight in weights {
    if factors[at] > 0 and not weight.is_zero() { sum = sum.add(times(weight, factors[at])) }
  }

  sum
}

pub fn total(weights: [Nat]) -> Nat {
  claim every at in 0..weights.size {
    if has_weight(weights, at) { result.value() > 0 }
  }

  weighted_sum(weights, List.filled(weights.size, 1))
}
