// What a pair might raise, given the odds of its two birds.
import big { Integer, Nat }
import ./chance { Chance, Percent, Tally, nearest_percent, total }
import ./genes { Gene, Look }
import ./loft { Brood }
import ./odds { Odds, Sighting, after_mating }
import ./strands { Chromosome, Makeup, all_chicks, has_clean_strand, look_of, makeups_where }

pub type Outcome = shows(Gene, Look) | clean(Chromosome) | champion

fn Outcome.involves(self, chromosome: Chromosome) -> Bool {
  match self {
    :shows(gene, _) => chromosome.has(gene)
    :clean(wanted) => wanted == chromosome
    :champion => true
  }
}

// A chick has the outcome if its makeup suits it on every chromosome that's involved.
fn Outcome.suits(self, chromosome: Chromosome, makeup: Makeup) -> Bool {
  match self {
    :shows(gene, look) => look_of(makeup, gene) == look
    :clean(_) => has_clean_strand(makeup)
    :champion =>
      look_of(makeup, chromosome.feather) is :full and look_of(makeup, chromosome.flaw) is :plain
  }
}

pub fn each_chick(sire: Odds, dam: Odds, outcome: Outcome) -> Chance {
  var tally = Tally { yes: Nat.from_u64(1), no: Nat.zero() }
  for chromosome in Chromosome.all {
    if not outcome.involves(chromosome) { continue }
    hits = makeups_where(makeup => outcome.suits(chromosome, makeup))
    misses = makeups_where(makeup => not outcome.suits(chromosome, makeup))
    tally = tally.and_also(Tally {
      yes: all_of(sire, dam, chromosome, hits, 1),
      no: all_of(sire, dam, chromosome, misses, 1),
    })
  }

  tally.chance()
}

pub fn at_least_one(sire: Odds, dam: Odds, outcome: Outcome, chicks: Brood) -> Chance {
  match each_chick(sire, dam, outcome) {
    :impossible => :impossible
    :about(_) => :about(brood_percent(sire, dam, outcome, chicks))
    :certain => :certain
  }
}

// Nest mates share their parents' strands, so they aren't independent. But chromosomes are, so the
// chance that several chicks all have the outcome is a product over them. Inclusion and exclusion
// then give "at least one": add that chance for each chick, subtract it for each two, and so on.
fn brood_percent(sire: Odds, dam: Odds, outcome: Outcome, chicks: Brood) -> Percent {
  var sum = Integer.from_int(0), groups = 1
  for size in 1..=chicks {
    groups = groups * (chicks - size + 1) / size
    term = whole_group(sire, dam, outcome, size, chicks).to_integer().mul_int(groups)
    sum = if size % 2 == 1 { sum.add(term) } else { sum.sub(term) }
  }

  nearest_percent(sum.magnitude, whole_group(sire, dam, outcome, 0, chicks))
}

// Weighs the broods whose first `size` chicks all have the outcome, whatever the rest have.
fn whole_group(sire: Odds, dam: Odds, outcome: Outcome, size: Size, chicks: Brood) -> Nat {
  rest = Nat.from_u64(all_chicks).pow(chicks - size)
  var product = Nat.from_u64(1)
  for chromosome in Chromosome.all {
    if not outcome.involves(chromosome) { continue }
    hits = makeups_where(makeup => outcome.suits(chromosome, makeup))
    product = product.mul(all_of(sire, dam, chromosome, hits, size)).mul(rest)
  }

  product
}

// Weighs the chance that so many chicks all get one of these makeups.
fn all_of(sire: Odds, dam: Odds, chromosome: Chromosome, makeups: [Makeup], chicks: Size) -> Nat {
  total(after_mating(sire.on(chromosome), dam.on(chromosome), chromosome, [
    Sighting { makeups, chicks },
  ]))
}
