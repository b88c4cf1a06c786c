// A bird's finished odds, and the chances that can be read off them. `rounds` works them out.
import big { Nat }
import ./chance { Chance, Rounding, Tally, admits, has_weight, weighted_sum }
import ./genes { Copies, Gene, Genome }
import ./strands {
  Chromosome, Makeup, genotype, has_clean_strand, makeup_count, makeup_of, makeups_where,
}
import ./studbook { is_clean }

// A weight for each makeup of one chromosome.
pub type Weights = List<Nat>

// One bird's final odds.
pub data Odds { by_chromosome: List<Weights> }

pub fn Odds.weights(self, chromosome: Chromosome) -> [Nat] { @by_chromosome[Int(chromosome)] }

// Whether the odds give some weight to a bird with these genes.
pub spec fn allow_for(odds: Odds, genome: Genome) -> Bool {
  odds.by_chromosome.size == 3 and every chromosome: Chromosome {
    has_weight(odds.by_chromosome[Int(chromosome)], makeup_of(genome, chromosome))
  }
}

pub fn Odds.of_copies(self, gene: Gene, copies: Copies) -> Chance {
  claim every genome: Genome {
    if allow_for(self, genome) { admits(result, genome.at(gene).copies() == copies) }
  }

  chance_of(
    @weights(Chromosome.of_gene(gene)),
    makeups_where(makeup => genotype(makeup, gene).copies() == copies),
  )
}

// The chance of at least one copy.
pub fn Odds.of_carrying(self, gene: Gene, rounding: Rounding) -> Chance {
  claim every genome: Genome {
    if allow_for(self, genome) { admits(result, genome.at(gene).copies() > 0) }
  }

  chance_of(
    @weights(Chromosome.of_gene(gene)),
    makeups_where(makeup => genotype(makeup, gene).copies() > 0),
    rounding,
  )
}

pub fn Odds.of_clean_strand(self, chromosome: Chromosome) -> Chance {
  claim every genome: Genome {
    if allow_for(self, genome) { admits(result, is_clean(genome, chromosome.feather)) }
  }

  chance_of(@weights(chromosome), makeups_where(has_clean_strand))
}

fn chance_of(weights: [Nat], makeups: [Makeup], rounding: Rounding = :ones) -> Chance {
  claim every makeup: Makeup {
    if has_weight(weights, makeup) { admits(result, makeups.has(makeup)) }
  }

  yes = weighted_sum(weights, List.filled_by(makeup_count, makeup => if makeups.has(makeup) {
    1
  } else {
    0
  }))

  no = weighted_sum(weights, List.filled_by(makeup_count, makeup => if makeups.has(makeup) {
    0
  } else {
    1
  }))

  Tally { yes, no }.chance(rounding)
}
