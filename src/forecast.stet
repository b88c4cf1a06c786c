// What a pair might raise, given the odds of its two birds.
import big { Integer, Nat }
import ./broods { Sighting, likelihoods }
import ./chance { Chance, Percent, Tally, admits, nearest_percent, products, total }
import ./genes { Gene, Genome, Look, inherits, look }
import ./loft { Brood }
import ./odds { Odds, allow_for }
import ./show
import ./strands {
  Chromosome, Makeup, all_chicks, chick_can_be_raised, has_clean_strand, look_of,
  makeup_is_faithful, makeup_of, makeups_where,
}
import ./studbook { is_clean }

pub type Outcome = shows(Gene, Look) | clean(Chromosome) | champion

pub spec fn has_outcome(chick: Genome, outcome: Outcome) -> Bool {
  match outcome {
    :shows(gene, wanted) => look(gene.dominance, chick.at(gene).copies()) == wanted
    :clean(chromosome) => is_clean(chick, chromosome.feather)
    :champion => every gene: Gene {
      spec seen = look(gene.dominance, chick.at(gene).copies())
      (if gene.kind is :feather { seen == :full }) and (if gene.kind is :flaw { seen == :plain })
    }
  }
}

// The forecast's champion is the judge's.
pub proof fn champion_meets_standard(chick: Genome) {
  claim has_outcome(chick, :champion) == show.meets_standard(chick.looks())
}

// Whether some parents that these odds allow for could raise the chick.
pub spec fn could_raise(sire: Odds, dam: Odds, chick: Genome) -> Bool {
  any cock: Genome, hen: Genome {
    allow_for(sire, cock) and allow_for(dam, hen) and inherits(chick, cock, hen)
  }
}

fn Outcome.involves(self, chromosome: Chromosome) -> Bool {
  match self {
    :shows(gene, _) => chromosome.has(gene)
    :clean(wanted) => wanted == chromosome
    :champion => true
  }
}

// A chick has the outcome if its makeup suits it on every chromosome that's involved.
fn Outcome.suits(self, chromosome: Chromosome, makeup: Makeup) -> Bool {
  match self {
    :shows(gene, wanted) => look_of(makeup, gene) == wanted
    :clean(_) => has_clean_strand(makeup)
    :champion =>
      look_of(makeup, chromosome.feather) is :full and look_of(makeup, chromosome.flaw) is :plain
  }
}

proof fn outcome_by_chromosome(chick: Genome, outcome: Outcome) {
  claim has_outcome(chick, outcome) == suits_first(chick, outcome, 3)

  makeup_is_faithful(chick, :first)
  makeup_is_faithful(chick, :second)
  makeup_is_faithful(chick, :third)
}

spec fn suits_first(chick: Genome, outcome: Outcome, count: Int) -> Bool {
  every chromosome: Chromosome {
    if Int(chromosome) < count and outcome.involves(chromosome) {
      outcome.suits(chromosome, makeup_of(chick, chromosome))
    }
  }
}

pub fn each_chick(sire: Odds, dam: Odds, outcome: Outcome) -> Chance {
  claim every chick: Genome {
    if could_raise(sire, dam, chick) { admits(result, has_outcome(chick, outcome)) }
  } by {
    outcome_by_chromosome(chick, outcome)
  }

  var tally = Tally { yes: Nat.from_u64(1), no: Nat.zero() }
  for at, chromosome in Chromosome.all {
    invariant every chick: Genome {
      if could_raise(sire, dam, chick) {
        if suits_first(chick, outcome, at) { tally.yes.value() > 0 } else { tally.no.value() > 0 }
      }
    }

    if not outcome.involves(chromosome) { continue }
    hits = makeups_where(makeup => outcome.suits(chromosome, makeup))
    misses = makeups_where(makeup => not outcome.suits(chromosome, makeup))
    tally = tally.and_also(Tally {
      yes: all_of(sire, dam, chromosome, hits, 1),
      no: all_of(sire, dam, chromosome, misses, 1),
    })
  }

  tally.chance()
}

pub fn at_least_one(sire: Odds, dam: Odds, outcome: Outcome, chicks: Brood) -> Chance {
  claim every chick: Genome {
    if could_raise(sire, dam, chick) { admits(result, has_outcome(chick, outcome)) }
  }

  match each_chick(sire, dam, outcome) {
    :impossible => :impossible
    :about(_) => :about(brood_percent(sire, dam, outcome, chicks))
    :certain => :certain
  }
}

// Nest mates share their parents' strands, so they aren't independent. But chromosomes are, so the
// chance that several chicks all have the outcome is a product over them. Inclusion and exclusion
// then give "at least one": add that chance for each chick, subtract it for each two, and so on.
fn brood_percent(sire: Odds, dam: Odds, outcome: Outcome, chicks: Brood) -> Percent {
  var sum = Integer.from_int(0), groups = 1
  for size in 1..=chicks {
    groups = groups * (chicks - size + 1) / size
    term = whole_group(sire, dam, outcome, size, chicks).to_integer().mul_int(groups)
    sum = if size % 2 == 1 { sum.add(term) } else { sum.sub(term) }
  }

  nearest_percent(sum.magnitude, whole_group(sire, dam, outcome, 0, chicks))
}

// Weighs the broods whose first `size` chicks all have the outcome, whatever the rest have.
fn whole_group(sire: Odds, dam: Odds, outcome: Outcome, size: Size, chicks: Brood) -> Nat {
  rest = Nat.from_u64(all_chicks).pow(chicks - size)
  var product = Nat.from_u64(1)
  for chromosome in Chromosome.all {
    if not outcome.involves(chromosome) { continue }
    hits = makeups_where(makeup => outcome.suits(chromosome, makeup))
    product = product.mul(all_of(sire, dam, chromosome, hits, size)).mul(rest)
  }

  product
}

// Weighs the chance that so many chicks all get one of these makeups.
fn all_of(sire: Odds, dam: Odds, chromosome: Chromosome, makeups: [Makeup], chicks: Size) -> Nat {
  claim every chick: Genome, cock: Genome, hen: Genome {
    if allow_for(sire, cock)
        and allow_for(dam, hen)
        and inherits(chick, cock, hen)
        and makeups.has(makeup_of(chick, chromosome)) {
      result.value() > 0
    }
  } by {
    chick_can_be_raised(chick, cock, hen, chromosome)
  }

  seen = [Sighting { makeups, chicks }]
  own = sire.weights(chromosome)
  chances = likelihoods(
    own,
    is_sire: true,
    mate: dam.weights(chromosome),
    chromosome: chromosome,
    seen: seen,
  )
  total(products(own, chances))
}
