// Weighs the strands that a bird might have, by the four steps in NOTES.md. Like the studbook, it's
// given the records, and never a genome.
import big { Nat }
import ./chance { Chance, Rounding, Tally, admits, has_weight, product, shortened, weighted_sum }
import ./genes { Copies, Gene, Genome, Genotype, inherits, is_ordinary }
import ./records { Id, Parents, Record, agrees_with, explains }
import ./strands {
  Chromosome, Makeup, can_pass, can_raise, chick_can_be_raised, from_dam, from_sire, genotype,
  haplotype_count, has_clean_strand, in_stock, look_of, makeup_count, makeup_is_faithful, makeup_of,
  makeups_where, passed_on, raised,
}
import ./studbook { Certainty, Finding, deduce, is_clean, is_true_of }

// A weight for each makeup of one chromosome.
pub type Weights = List<Nat>

// One bird's final odds.
pub data Odds { by_chromosome: List<Weights> }

pub fn Odds.on(self, chromosome: Chromosome) -> [Nat] { @by_chromosome[Int(chromosome)] }

// Whether the odds give some weight to a bird with these genes.
pub spec fn allow_for(odds: Odds, genome: Genome) -> Bool {
  odds.by_chromosome.size == 3 and every on: Chromosome {
    has_weight(odds.by_chromosome[Int(on)], makeup_of(genome, on))
  }
}

pub fn Odds.of_copies(self, gene: Gene, copies: Copies) -> Chance {
  claim every genome: Genome {
    if allow_for(self, genome) { admits(result, genome.at(gene).copies() == copies) }
  }

  chance_of(
    @on(Chromosome.of_gene(gene)),
    makeups_where(makeup => genotype(makeup, gene).copies() == copies),
  )
}

// The chance of at least one copy.
pub fn Odds.of_carrying(self, gene: Gene, rounding: Rounding) -> Chance {
  claim every genome: Genome {
    if allow_for(self, genome) { admits(result, genome.at(gene).copies() > 0) }
  }

  chance_of(
    @on(Chromosome.of_gene(gene)),
    makeups_where(makeup => genotype(makeup, gene).copies() > 0),
    rounding,
  )
}

pub fn Odds.of_clean_strand(self, chromosome: Chromosome) -> Chance {
  claim every genome: Genome {
    if allow_for(self, genome) { admits(result, is_clean(genome, chromosome.feather)) }
  }

  chance_of(@on(chromosome), makeups_where(has_clean_strand))
}

fn chance_of(weights: [Nat], makeups: [Makeup], rounding: Rounding = :ones) -> Chance {
  claim every makeup: Makeup {
    if has_weight(weights, makeup) { admits(result, makeups.has(makeup)) }
  }

  yes = weighted_sum(weights, List.filled_by(makeup_count, makeup => if makeups.has(makeup) {
    1
  } else {
    0
  }))

  no = weighted_sum(weights, List.filled_by(makeup_count, makeup => if makeups.has(makeup) {
    0
  } else {
    1
  }))

  Tally { yes, no }.chance(rounding)
}

// Returns each bird's odds. Asking for several at once saves weighing their ancestors again.
pub fn estimate(records: [Record], birds: [Id]) -> List<Odds> uses nothing {
  // No hidden genes that fit the observations are ever weighed at nothing.
  claim result.size == birds.size and every at in 0..birds.size, truth: List<Genome> {
    if explains(truth, records) {
      birds[at] < truth.size and allow_for(result[at], truth[birds[at]])
    }
  }

  is_needed = with_mates_and_ancestors(records, birds)
  pedigrees = Chromosome.all.map(chromosome => pedigree_odds(records, chromosome, is_needed))
  birds.map(id => Odds {
    by_chromosome: Chromosome.all.map(
      chromosome => final_odds(records, chromosome, pedigrees[Int(chromosome)], id)
    ),
  })
}

// Marks the birds whose pedigree odds are needed, since each costs a page of deductions.
fn with_mates_and_ancestors(records: [Record], birds: [Id]) -> List<Bool> {
  var is_needed = List.filled_by(records.size, id => birds.has(id))
  for id, record in reverse records {
    parents = record.parents else continue
    if is_needed[id] or birds.has(parents.sire) or birds.has(parents.dam) {
      is_needed[parents.sire] = true
      is_needed[parents.dam] = true
    }
  }

  is_needed
}

spec fn allows_all(pedigree: [Weights?], truth: [Genome], on: Chromosome) -> Bool {
  pedigree.size <= truth.size and every id in 0..pedigree.size {
    if pedigree[id] is some(weights) { has_weight(weights, makeup_of(truth[id], on)) }
  }
}

// Steps 1 to 3, for each bird that's needed.
fn pedigree_odds(records: [Record], chromosome: Chromosome, is_needed: [Bool]) -> List<Weights?> {
  claim every truth: List<Genome> {
    if explains(truth, records) { allows_all(result, truth, chromosome) }
  }

  var pedigree = List<Weights?>()
  for id in 0..records.size {
    pedigree.push(
      if is_needed[id] { from_parents(records, chromosome, pedigree, id) } else { none }
    )
  }

  pedigree
}

fn from_parents(
  records: [Record],
  chromosome: Chromosome,
  pedigree: [Weights?],
  id: Id,
) -> Weights {
  require id < records.size

  claim every truth: List<Genome> {
    if explains(truth, records) and allows_all(pedigree, truth, chromosome) {
      has_weight(result, makeup_of(truth[id], chromosome))
    }
  }

  expected = match records[id].parents {
    some(parents) =>
      bred(chromosome, weights_of(pedigree, parents.sire), weights_of(pedigree, parents.dam))
    none => ordinary(chromosome)
  }

  shortened(struck_out(expected, records, id, chromosome))
}

fn ordinary(chromosome: Chromosome) -> Weights {
  claim every genome: Genome {
    if is_ordinary(genome) { has_weight(result, makeup_of(genome, chromosome)) }
  }

  stock = List.filled_by(haplotype_count, strand => Nat.from_u64(in_stock(chromosome, strand)))
  joined(stock, stock)
}

fn bred(on: Chromosome, sire: [Nat], dam: [Nat]) -> Weights {
  claim every chick: Genome, cock: Genome, hen: Genome {
    if inherits(chick, cock, hen)
        and has_weight(sire, makeup_of(cock, on))
        and has_weight(dam, makeup_of(hen, on)) {
      has_weight(result, makeup_of(chick, on))
    }
  } by {
    chick_can_be_raised(chick, cock, hen, on)
  }

  joined(gametes(on, sire), gametes(on, dam))
}

fn weights_of(pedigree: [Weights?], id: Id) -> [Nat] {
  pedigree[id] else panic("mates and ancestors are weighed")
}

// Weighs each strand that a parent might pass on.
fn gametes(chromosome: Chromosome, parent: [Nat]) -> List<Nat> {
  claim every strand in 0..haplotype_count, makeup: Makeup {
    if has_weight(parent, makeup) and can_pass(makeup, strand) { has_weight(result, strand) }
  }

  List.filled_by(haplotype_count, strand => {
    weighted_sum(
      parent,
      List.filled_by(makeup_count, makeup => passed_on(chromosome, makeup, strand)),
    )
  })
}

fn joined(sperm: [Nat], eggs: [Nat]) -> Weights {
  claim every makeup: Makeup {
    if has_weight(sperm, from_sire(makeup)) and has_weight(eggs, from_dam(makeup)) {
      has_weight(result, makeup)
    }
  }

  List.filled_by(makeup_count, makeup => sperm[from_sire(makeup)].mul(eggs[from_dam(makeup)]))
}

fn struck_out(take weights: Weights, records: [Record], id: Id, chromosome: Chromosome) -> Weights {
  require id < records.size

  claim every truth: List<Genome> {
    if explains(truth, records) and has_weight(old weights, makeup_of(truth[id], chromosome)) {
      has_weight(result, makeup_of(truth[id], chromosome))
    }
  }

  for gene in Gene.all {
    if not chromosome.has(gene) { continue }
    finding = deduce(records, id, gene)
    for makeup in 0..makeup_count {
      if rules_out(finding, genotype(makeup, gene)) { weights[makeup] = Nat.zero() }
    }
  }

  weights
}

fn rules_out(finding: Finding, supposed: Genotype) -> Bool {
  claim result == not is_true_of(finding, supposed)

  not finding.copies.least <= supposed.copies() <= finding.copies.most
    or contradicts(finding.from_sire, supposed.from_sire)
    or contradicts(finding.from_dam, supposed.from_dam)
}

table contradicts(certainty: Certainty, allele: Int) -> Bool {
  :must   | 0 => true
  :cannot | 1 => true
  _       | _ => false
}

// Step 4, which counts the bird's test matings.
fn final_odds(records: [Record], chromosome: Chromosome, pedigree: [Weights?], id: Id) -> Weights {
  require id < records.size

  claim every truth: List<Genome> {
    if explains(truth, records) and allows_all(pedigree, truth, chromosome) {
      has_weight(result, makeup_of(truth[id], chromosome))
    }
  }

  var weights = copy weights_of(pedigree, id)
  for parents in matings(records, id) {
    is_sire = parents.sire == id
    mate = weights_of(pedigree, if is_sire { parents.dam } else { parents.sire })
    seen = sightings(records, chromosome, parents)
    weights = shortened(after_mating(weights, is_sire, mate, chromosome, seen))
  }

  weights
}

fn matings(records: [Record], id: Id) -> List<Parents> {
  claim every parents in result { parents.sire == id or parents.dam == id }

  var found = List<Parents>()
  for record in records {
    if record.parents is some(parents) and (parents.sire == id or parents.dam == id) {
      found.push_unique(parents)
    }
  }

  found
}

// Chicks that can't be told apart on a chromosome, and the makeups that they might have.
pub data Sighting { makeups: List<Makeup>, chicks: Size }

pub spec fn can_raise_all(sire: Makeup, dam: Makeup, seen: [Sighting]) -> Bool {
  every sighting in seen {
    any chick in sighting.makeups { can_raise(sire, dam, chick) }
  }
}

spec fn are_of(seen: [Sighting], truth: [Genome], parents: Parents, on: Chromosome) -> Bool {
  if parents.sire < truth.size and parents.dam < truth.size {
    can_raise_all(makeup_of(truth[parents.sire], on), makeup_of(truth[parents.dam], on), seen)
  } else {
    seen.size == 0
  }
}

fn sightings(records: [Record], chromosome: Chromosome, parents: Parents) -> List<Sighting> {
  claim every truth: List<Genome> {
    if explains(truth, records) { are_of(result, truth, parents, chromosome) }
  }

  var found = List<Sighting>()
  for id, record in records {
    if record.parents != parents { continue }
    makeups = makeups_where(makeup => fits(record, chromosome, makeup))

    // The chick's real makeup is one of these, and its real parents gave it that.
    prove every truth: List<Genome> {
      if explains(truth, records) {
        makeups.has(makeup_of(truth[id], chromosome))
          and can_raise(
            makeup_of(truth[parents.sire], chromosome),
            makeup_of(truth[parents.dam], chromosome),
            makeup_of(truth[id], chromosome),
          )
      }
    } by {
      chick_can_be_raised(truth[id], truth[parents.sire], truth[parents.dam], chromosome)
    }

    match found.find_where(sighting => sighting.makeups == makeups) {
      some(at) => found[at].chicks += 1
      none => found.push(Sighting { makeups, chicks: 1 })
    }
  }

  found
}

// Whether a bird of this makeup would have the record's looks and lab results.
fn fits(record: Record, chromosome: Chromosome, makeup: Makeup) -> Bool {
  claim every genome: Genome {
    if agrees_with(genome, record) and makeup == makeup_of(genome, chromosome) { result }
  } by {
    makeup_is_faithful(genome, chromosome)
  }

  Gene.all.all(
    gene => not chromosome.has(gene)
      or (look_of(makeup, gene) == record.looks.at(gene)
        and (record.tested(gene) is none or record.tested(gene) == genotype(makeup, gene).copies()))
  )
}

// Multiplies each of a bird's weights by the chance that it and its mate would raise these chicks.
pub fn after_mating(
  own: [Nat],
  is_sire: Bool,
  mate: [Nat],
  on: Chromosome,
  seen: [Sighting],
) -> Weights {
  claim every makeup: Makeup, other: Makeup {
    if has_weight(own, makeup)
        and has_weight(mate, other)
        and can_mate(makeup, is_sire, other, seen) {
      has_weight(result, makeup)
    }
  }

  List.filled_by(makeup_count, makeup => {
    if own[makeup].is_zero() { return Nat.zero() }
    product(own[makeup], likelihood(makeup, is_sire, mate, on, seen))
  })
}

spec fn can_mate(own: Makeup, is_sire: Bool, other: Makeup, seen: [Sighting]) -> Bool {
  if is_sire { can_raise_all(own, other, seen) } else { can_raise_all(other, own, seen) }
}

// Weighs the chance of all these chicks together, given one parent's makeup and the other's odds.
fn likelihood(own: Makeup, is_sire: Bool, mate: [Nat], on: Chromosome, seen: [Sighting]) -> Nat {
  claim every other: Makeup {
    if has_weight(mate, other) and can_mate(own, is_sire, other, seen) { result.value() > 0 }
  }

  var sum = Nat.zero()
  for other in 0..makeup_count {
    if mate[other].is_zero() { continue }
    (sire, dam) = if is_sire { (own, other) } else { (other, own) }
    sum = sum.add(product(mate[other], all_raised(on, sire, dam, seen)))
  }

  sum
}

fn all_raised(chromosome: Chromosome, sire: Makeup, dam: Makeup, seen: [Sighting]) -> Nat {
  claim if can_raise_all(sire, dam, seen) { result.value() > 0 }

  var weight = Nat.from_u64(1)
  for sighting in seen {
    each_chick = Nat.from_u64(raised(chromosome, sire, dam, sighting.makeups))
    weight = product(weight, each_chick.pow(sighting.chicks))
  }

  weight
}
