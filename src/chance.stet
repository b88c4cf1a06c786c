// Chances, and the weights that they're worked out from.
//
// Only the ratios of weights matter, so they're whole numbers of any size, and are never divided.
// Floats would round a long shot down to nothing, and put an exact 12.5% on either side of the
// half.
import big { Nat }

pub type Percent = Int where 0 <= it <= 100

// Something that's `about` 0% can still happen, and something that's `about` 100% can still fail
// to.
pub type Chance = impossible | about(Percent) | certain

pub fn Chance.words(self) -> Text {
  match self {
    :impossible => "never"
    :about(0) => "<1%"
    :about(100) => ">99%"
    :about(percent) => "{percent}%"
    :certain => "sure"
  }
}

// The weights of the cases in which something is so, and of those in which it isn't.
pub data Tally { yes: Nat, no: Nat }

// The two have to be independent.
pub fn Tally.and_also(self, other: Tally) -> Tally {
  Tally { yes: @yes.mul(other.yes), no: @yes.mul(other.no).add(@no.mul(other.yes.add(other.no))) }
}

pub fn Tally.chance(self) -> Chance {
  if @yes.is_zero() and @no.is_zero() { panic("the records are of real birds") }
  if @yes.is_zero() { return :impossible }
  if @no.is_zero() { return :certain }
  :about(nearest_percent(@yes, @yes.add(@no)))
}

// Exact weights would double in length with each generation, so they're cut to this many bits.
const kept_bits = 2048

// That can leave an exact half a hair short, so a shortfall below 2^-1024 is forgiven. A real one
// is larger: 400 chicks that each quarter a doubt bring it only to 2^-800.
const trusted_bits = 1024

// A half goes up.
pub fn nearest_percent(part: Nat, whole: Nat) -> Percent {
  raised = times(part, 200).add(whole).add(whole.shr(trusted_bits))
  division = raised.div_rem(times(whole, 2)) else panic("something is possible")
  Percent(division.quotient.to_u64() else panic("a part is no more than the whole"))
}

// Scales the weights down together, so that even the lightest keeps `kept_bits` bits.
pub fn shortened(weights: [Nat]) -> List<Nat> {
  lengths = weights.map(weight => weight.bit_length()).filter(length => length > 0)
  shortest = lengths.min() else panic("something is possible")
  excess = max(shortest - kept_bits, 0)
  weights.map(weight => weight.shr(excess))
}

pub fn times(weight: Nat, factor: u64) -> Nat { weight.mul(Nat.from_u64(factor)) }

pub fn weighted_sum(weights: [Nat], factors: [u64]) -> Nat {
  var sum = Nat.zero()
  for at, weight in weights {
    if factors[at] > 0 and not weight.is_zero() { sum = sum.add(times(weight, factors[at])) }
  }

  sum
}

pub fn total(weights: [Nat]) -> Nat { weighted_sum(weights, List.filled(weights.size, 1)) }
