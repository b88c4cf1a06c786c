// Weighs the chance that a pair would raise a brood. The odds ask it of the chicks that did hatch,
// and a forecast of those that might.
import big { Nat }
import ./chance { has_weight, product }
import ./odds { Weights }
import ./strands { Chromosome, Makeup, can_raise, makeup_count, raised }

// Chicks that can't be told apart on a chromosome, and the makeups that they might have.
pub data Sighting { makeups: List<Makeup>, chicks: Size }

pub spec fn can_raise_all(sire: Makeup, dam: Makeup, seen: [Sighting]) -> Bool {
  every sighting in seen {
    any chick in sighting.makeups { can_raise(sire, dam, chick) }
  }
}

// For each makeup that a bird might have, weighs the chance that it and its mate would raise these
// chicks.
pub fn likelihoods(
  own: [Nat],
  is_sire: Bool,
  mate: [Nat],
  chromosome: Chromosome,
  seen: [Sighting],
) -> Weights {
  claim every makeup: Makeup, other: Makeup {
    if has_weight(own, makeup)
        and has_weight(mate, other)
        and can_mate(makeup, is_sire, other, seen) {
      has_weight(result, makeup)
    }
  }

  List.filled_by(makeup_count, makeup => {
    if own[makeup].is_zero() {
      Nat.zero()
    } else {
      likelihood(makeup, is_sire, mate, chromosome, seen)
    }
  })
}

spec fn can_mate(own: Makeup, is_sire: Bool, other: Makeup, seen: [Sighting]) -> Bool {
  if is_sire { can_raise_all(own, other, seen) } else { can_raise_all(other, own, seen) }
}

// Weighs the chance of all these chicks together, given one parent's makeup and the other's odds.
fn likelihood(
  own: Makeup,
  is_sire: Bool,
  mate: [Nat],
  chromosome: Chromosome,
  seen: [Sighting],
) -> Nat {
  claim every other: Makeup {
    if has_weight(mate, other) and can_mate(own, is_sire, other, seen) { result.value() > 0 }
  }

  var sum = Nat.zero()
  for other in 0..makeup_count {
    if mate[other].is_zero() { continue }
    (sire, dam) = if is_sire { (own, other) } else { (other, own) }
    sum = sum.add(product(mate[other], all_raised(chromosome, sire, dam, seen)))
  }

  sum
}

fn all_raised(chromosome: Chromosome, sire: Makeup, dam: Makeup, seen: [Sighting]) -> Nat {
  claim if can_raise_all(sire, dam, seen) { result.value() > 0 }

  var weight = Nat.from_u64(1)
  for sighting in seen {
    each_chick = Nat.from_u64(raised(chromosome, sire, dam, sighting.makeups))
    weight = product(weight, each_chick.pow(sighting.chicks))
  }

  weight
}
