// Weighs the strands that a bird might have, by the four steps in NOTES.md. Like the studbook, it's
// given the records, and never a genome.
import big { Nat }
import ./chance { Chance, Tally, shortened, weighted_sum }
import ./genes { Copies, Gene, Genotype }
import ./records { Id, Parents, Record }
import ./strands {
  Chromosome, Makeup, from_dam, from_sire, genotype, haplotype_count, has_clean_strand, in_stock,
  look_of, makeup_count, makeups_where, passed_on, raised,
}
import ./studbook { Certainty, Finding, deduce }

// A weight for each makeup of one chromosome.
pub type Weights = List<Nat>

// One bird's final odds.
pub data Odds { by_chromosome: List<Weights> }

pub fn Odds.on(self, chromosome: Chromosome) -> [Nat] { @by_chromosome[Int(chromosome)] }

pub fn Odds.of_copies(self, gene: Gene, copies: Copies) -> Chance {
  chance_of(
    @on(Chromosome.of_gene(gene)),
    makeups_where(makeup => genotype(makeup, gene).copies() == copies),
  )
}

pub fn Odds.of_clean_strand(self, chromosome: Chromosome) -> Chance {
  chance_of(@on(chromosome), makeups_where(has_clean_strand))
}

fn chance_of(weights: [Nat], makeups: [Makeup]) -> Chance {
  yes = weighted_sum(weights, List.filled_by(makeup_count, makeup => if makeups.has(makeup) {
    1
  } else {
    0
  }))

  no = weighted_sum(weights, List.filled_by(makeup_count, makeup => if makeups.has(makeup) {
    0
  } else {
    1
  }))

  Tally { yes, no }.chance()
}

// Returns each bird's odds. Asking for several at once saves weighing their ancestors again.
pub fn estimate(records: [Record], birds: [Id]) -> List<Odds> uses nothing {
  is_needed = with_mates_and_ancestors(records, birds)
  pedigrees = Chromosome.all.map(chromosome => pedigree_odds(records, chromosome, is_needed))
  birds.map(id => Odds {
    by_chromosome: Chromosome.all.map(
      chromosome => final_odds(records, chromosome, pedigrees[Int(chromosome)], id)
    ),
  })
}

// Marks the birds whose pedigree odds are needed, since each costs a page of deductions.
fn with_mates_and_ancestors(records: [Record], birds: [Id]) -> List<Bool> {
  var is_needed = List.filled_by(records.size, id => birds.has(id))
  for id, record in reverse records {
    parents = record.parents else continue
    if is_needed[id] or birds.has(parents.sire) or birds.has(parents.dam) {
      is_needed[parents.sire] = true
      is_needed[parents.dam] = true
    }
  }

  is_needed
}

// Steps 1 to 3, for each bird that's needed.
fn pedigree_odds(records: [Record], chromosome: Chromosome, is_needed: [Bool]) -> List<Weights?> {
  stock = List.filled_by(haplotype_count, strand => Nat.from_u64(in_stock(chromosome, strand)))
  var pedigree = List<Weights?>()
  for id, record in records {
    if not is_needed[id] {
      pedigree.push(none)
      continue
    }

    expected = match record.parents {
      some(parents) => joined(
        gametes(chromosome, weights_of(pedigree, parents.sire)),
        gametes(chromosome, weights_of(pedigree, parents.dam)),
      )
      none => joined(stock, stock)
    }

    pedigree.push(shortened(struck_out(expected, records, id, chromosome)))
  }

  pedigree
}

fn weights_of(pedigree: [Weights?], id: Id) -> [Nat] {
  pedigree[id] else panic("mates and ancestors are weighed")
}

// Weighs each strand that a parent might pass on.
fn gametes(chromosome: Chromosome, parent: [Nat]) -> List<Nat> {
  List.filled_by(haplotype_count, strand => {
    weighted_sum(
      parent,
      List.filled_by(makeup_count, makeup => passed_on(chromosome, makeup, strand)),
    )
  })
}

fn joined(sperm: [Nat], eggs: [Nat]) -> Weights {
  List.filled_by(makeup_count, makeup => sperm[from_sire(makeup)].mul(eggs[from_dam(makeup)]))
}

fn struck_out(take weights: Weights, records: [Record], id: Id, chromosome: Chromosome) -> Weights {
  for gene in Gene.all {
    if not chromosome.has(gene) { continue }
    finding = deduce(records, id, gene)
    for makeup in 0..makeup_count {
      if rules_out(finding, genotype(makeup, gene)) { weights[makeup] = Nat.zero() }
    }
  }

  weights
}

fn rules_out(finding: Finding, supposed: Genotype) -> Bool {
  not finding.copies.least <= supposed.copies() <= finding.copies.most
    or contradicts(finding.from_sire, supposed.from_sire)
    or contradicts(finding.from_dam, supposed.from_dam)
}

table contradicts(certainty: Certainty, allele: Int) -> Bool {
  :must   | 0 => true
  :cannot | 1 => true
  _       | _ => false
}

// Step 4, which counts the bird's test matings.
fn final_odds(records: [Record], chromosome: Chromosome, pedigree: [Weights?], id: Id) -> Weights {
  var weights = copy weights_of(pedigree, id)
  for parents in matings(records, id) {
    mate = weights_of(pedigree, if parents.sire == id { parents.dam } else { parents.sire })
    weights = after_mating(weights, mate, chromosome, sightings(records, chromosome, parents))
  }

  weights
}

fn matings(records: [Record], id: Id) -> List<Parents> {
  var found = List<Parents>()
  for record in records {
    if record.parents is some(parents) and (parents.sire == id or parents.dam == id) {
      found.push_unique(parents)
    }
  }

  found
}

// Chicks that can't be told apart on a chromosome, and the makeups that they might have.
pub data Sighting { makeups: List<Makeup>, chicks: Size }

fn sightings(records: [Record], chromosome: Chromosome, parents: Parents) -> List<Sighting> {
  var found = List<Sighting>()
  for record in records {
    if record.parents != parents { continue }
    makeups = makeups_where(makeup => fits(record, chromosome, makeup))
    match found.find_where(sighting => sighting.makeups == makeups) {
      some(at) => found[at].chicks += 1
      none => found.push(Sighting { makeups, chicks: 1 })
    }
  }

  found
}

// Whether a bird of this makeup would have the record's looks and lab results.
fn fits(record: Record, chromosome: Chromosome, makeup: Makeup) -> Bool {
  Gene.all.all(
    gene => not chromosome.has(gene)
      or (look_of(makeup, gene) == record.looks.at(gene)
        and (record.tested(gene) is none or record.tested(gene) == genotype(makeup, gene).copies()))
  )
}

// Multiplies each of a bird's weights by the chance of these chicks. The bird stands as their sire,
// which suits a hen too, since nothing that's asked of a chick depends on which parent gave what.
pub fn after_mating(own: [Nat], mate: [Nat], chromosome: Chromosome, seen: [Sighting]) -> Weights {
  List.filled_by(makeup_count, makeup => {
    if own[makeup].is_zero() { return Nat.zero() }
    own[makeup].mul(likelihood(chromosome, makeup, mate, seen))
  })
}

// Weighs the chance of all these chicks together, given one parent's makeup and the other's odds.
fn likelihood(chromosome: Chromosome, own: Makeup, mate: [Nat], seen: [Sighting]) -> Nat {
  var total = Nat.zero()
  for other in 0..makeup_count {
    if mate[other].is_zero() { continue }
    total = total.add(mate[other].mul(all_raised(chromosome, own, other, seen)))
  }

  total
}

fn all_raised(chromosome: Chromosome, sire: Makeup, dam: Makeup, seen: [Sighting]) -> Nat {
  var product = Nat.from_u64(1)
  for sighting in seen {
    each_chick = Nat.from_u64(raised(chromosome, sire, dam, sighting.makeups))
    product = product.mul(each_chick.pow(sighting.chicks))
  }

  product
}
