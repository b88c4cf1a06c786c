// Works out the odds, by the two rounds in NOTES.md. Like the studbook, it's given the records, and
// never a genome.
import big { Nat }
import ./broods { Sighting, can_raise_all, likelihoods }
import ./chance { has_weight, products, shortened, weighted_sum }
import ./genes { Gene, Genome, Genotype, inherits, is_ordinary }
import ./odds { Odds, Weights, allow_for }
import ./records { Id, Parents, Record, explains }
import ./strands {
  Chromosome, Makeup, can_pass, can_raise, chick_can_be_raised, from_dam, from_sire, genotype,
  haplotype_count, in_stock, makeup_count, makeup_of, makeups_where, passed_on,
}
import ./studbook { Certainty, Finding, deduce_all, is_true_of }

// Returns each bird's odds. Asking for several at once saves weighing their relatives again.
pub fn estimate(records: [Record], birds: [Id]) -> List<Odds> uses nothing {
  // No hidden genes that fit the observations are ever weighed at nothing.
  claim result.size == birds.size and every at in 0..birds.size, truth: List<Genome> {
    if explains(truth, records) {
      birds[at] < truth.size and allow_for(result[at], truth[birds[at]])
    }
  }

  rounds = Chromosome.all.map(chromosome => second_round(records, chromosome))
  birds.map(id => Odds {
    by_chromosome: Chromosome.all.map(
      chromosome => final_odds(records, chromosome, rounds[Int(chromosome)], id)
    ),
  })
}

// What some of a bird's chicks say of it: step 4's chance for each of its makeups.
data Clue { parents: Parents, chances: Weights }

// What one round knows of each bird, on one chromosome.
data Round {
  pages: List<List<Makeup>>,    // the makeups that its studbook page leaves open
  elsewhere: List<List<Clue>>,  // for each of its pairs, what the others said in the round before
  pedigree: List<Weights> = [],
}

spec fn keep(clues: [Clue], makeup: Makeup) -> Bool {
  every clue in clues { has_weight(clue.chances, makeup) }
}

spec fn allows_all(round: Round, truth: [Genome], chromosome: Chromosome) -> Bool {
  round.pages.size == truth.size
    and round.elsewhere.size == truth.size
    and round.pedigree.size <= truth.size
    and every id in 0..truth.size {
      spec real = makeup_of(truth[id], chromosome)
      round.pages[id].has(real)
        and keep(round.elsewhere[id], real)
        and if id < round.pedigree.size { has_weight(round.pedigree[id], real) }
    }
}

fn second_round(records: [Record], chromosome: Chromosome) -> Round {
  claim every truth: List<Genome> {
    if explains(truth, records) { allows_all(result, truth, chromosome) }
  }

  pages = read_pages(records, chromosome)
  nothing = List<List<Clue>>.filled(records.size, [])
  first = weigh_pedigree(records, chromosome, Round { pages, elsewhere: nothing })
  elsewhere =
    List.filled_by(records.size, id => all_but_each(clues_to(records, chromosome, first, id)))
  weigh_pedigree(records, chromosome, Round { pages, elsewhere })
}

// Puts the product of all the other clues in place of each. It multiplies the earlier ones by the
// later ones, so that the time doesn't grow with the square of a bird's mates.
fn all_but_each(clues: [Clue]) -> List<Clue> {
  claim every makeup: Makeup {
    if keep(clues, makeup) { keep(result, makeup) }
  }

  even = List.filled(makeup_count, Nat.from_u64(1))
  var others = List<Clue>(), earlier = copy even, later = copy even
  for clue in clues {
    invariant every makeup: Makeup {
      if keep(clues, makeup) { keep(others, makeup) and has_weight(earlier, makeup) }
    }

    others.push(Clue { parents: clue.parents, chances: earlier })
    earlier = shortened(products(earlier, clue.chances))
  }

  for at, clue in reverse clues {
    invariant every makeup: Makeup {
      if keep(clues, makeup) { keep(others, makeup) and has_weight(later, makeup) }
    }

    others[at].chances = shortened(products(others[at].chances, later))
    later = shortened(products(later, clue.chances))
  }

  others
}

// The odds that stand for one bird of a pair. They leave out that pair's own chicks, which would
// otherwise count twice.
fn Round.apart_from(self, parents: Parents, id: Id) -> Weights {
  claim every truth: List<Genome>, chromosome: Chromosome {
    if allows_all(self, truth, chromosome) { has_weight(result, makeup_of(truth[id], chromosome)) }
  }

  match @elsewhere[id].first_where(clue => clue.parents == parents) {
    some(clue) => shortened(products(@pedigree[id], clue.chances))
    none => @pedigree[id]
  }
}

// Steps 1 to 3, for every bird.
fn weigh_pedigree(records: [Record], chromosome: Chromosome, take round: Round) -> Round {
  require round.pedigree.is_empty()

  claim every truth: List<Genome> {
    if explains(truth, records) and allows_all(old round, truth, chromosome) {
      allows_all(result, truth, chromosome)
    }
  }

  for id, record in records {
    expected = match record.parents {
      some(parents) => bred(
        chromosome,
        round.apart_from(parents, parents.sire),
        round.apart_from(parents, parents.dam),
      )
      none => ordinary(chromosome)
    }

    round.pedigree.push(shortened(struck_out(expected, round.pages[id])))
  }

  round
}

fn ordinary(chromosome: Chromosome) -> Weights {
  claim every genome: Genome {
    if is_ordinary(genome) { has_weight(result, makeup_of(genome, chromosome)) }
  }

  stock = List.filled_by(haplotype_count, strand => Nat.from_u64(in_stock(chromosome, strand)))
  joined(stock, stock)
}

fn bred(chromosome: Chromosome, sire: [Nat], dam: [Nat]) -> Weights {
  claim every chick: Genome, cock: Genome, hen: Genome {
    if inherits(chick, cock, hen)
        and has_weight(sire, makeup_of(cock, chromosome))
        and has_weight(dam, makeup_of(hen, chromosome)) {
      has_weight(result, makeup_of(chick, chromosome))
    }
  } by {
    chick_can_be_raised(chick, cock, hen, chromosome)
  }

  joined(gametes(chromosome, sire), gametes(chromosome, dam))
}

// Weighs each strand that a parent might pass on.
fn gametes(chromosome: Chromosome, parent: [Nat]) -> List<Nat> {
  claim every strand in 0..haplotype_count, makeup: Makeup {
    if has_weight(parent, makeup) and can_pass(makeup, strand) { has_weight(result, strand) }
  }

  List.filled_by(haplotype_count, strand => {
    weighted_sum(
      parent,
      List.filled_by(makeup_count, makeup => passed_on(chromosome, makeup, strand)),
    )
  })
}

fn joined(sperm: [Nat], eggs: [Nat]) -> Weights {
  claim every makeup: Makeup {
    if has_weight(sperm, from_sire(makeup)) and has_weight(eggs, from_dam(makeup)) {
      has_weight(result, makeup)
    }
  }

  List.filled_by(makeup_count, makeup => sperm[from_sire(makeup)].mul(eggs[from_dam(makeup)]))
}

fn struck_out(take weights: Weights, page: [Makeup]) -> Weights {
  claim every makeup in page {
    if has_weight(old weights, makeup) { has_weight(result, makeup) }
  }

  for makeup in 0..makeup_count {
    if not page.has(makeup) { weights[makeup] = Nat.zero() }
  }

  weights
}

// For each bird, the makeups that its studbook page leaves open.
fn read_pages(records: [Record], chromosome: Chromosome) -> List<List<Makeup>> {
  claim result.size == records.size and every id in 0..records.size, truth: List<Genome> {
    if explains(truth, records) { result[id].has(makeup_of(truth[id], chromosome)) }
  }

  var pages = List.filled(records.size, makeups_where(_ => true))
  for gene in Gene.all {
    if not chromosome.has(gene) { continue }
    for id, finding in deduce_all(records, gene) {
      pages[id].retain(makeup => not rules_out(finding, genotype(makeup, gene)))
    }
  }

  pages
}

fn rules_out(finding: Finding, supposed: Genotype) -> Bool {
  claim result == not is_true_of(finding, supposed)

  not finding.copies.least <= supposed.copies() <= finding.copies.most
    or contradicts(finding.from_sire, supposed.from_sire)
    or contradicts(finding.from_dam, supposed.from_dam)
}

table contradicts(certainty: Certainty, allele: Int) -> Bool {
  :must   | 0 => true
  :cannot | 1 => true
  _       | _ => false
}

// Step 4, which counts the bird's test matings.
fn final_odds(records: [Record], chromosome: Chromosome, round: Round, id: Id) -> Weights {
  require id < records.size

  claim every truth: List<Genome> {
    if explains(truth, records) and allows_all(round, truth, chromosome) {
      has_weight(result, makeup_of(truth[id], chromosome))
    }
  }

  var weights = copy round.pedigree[id]
  for clue in clues_to(records, chromosome, round, id) {
    weights = shortened(products(weights, clue.chances))
  }

  weights
}

fn clues_to(records: [Record], chromosome: Chromosome, round: Round, id: Id) -> List<Clue> {
  require id < records.size

  claim every truth: List<Genome> {
    if explains(truth, records) and allows_all(round, truth, chromosome) {
      keep(result, makeup_of(truth[id], chromosome))
    }
  }

  matings(records, id).map(parents => {
    is_sire = parents.sire == id
    mate = round.apart_from(parents, parents.mate_of(id))
    seen = sightings(records, chromosome, round, parents)
    chances = likelihoods(round.pedigree[id], is_sire, mate, chromosome, seen)
    Clue { parents, chances: shortened(chances) }
  })
}

fn matings(records: [Record], id: Id) -> List<Parents> {
  claim every parents in result { parents.sire == id or parents.dam == id }

  var found = List<Parents>()
  for record in records {
    if record.parents is some(parents) and parents.has(id) { found.push_unique(parents) }
  }

  found
}

spec fn are_of(
  seen: [Sighting],
  truth: [Genome],
  parents: Parents,
  chromosome: Chromosome,
) -> Bool {
  if parents.sire < truth.size and parents.dam < truth.size {
    can_raise_all(
      makeup_of(truth[parents.sire], chromosome),
      makeup_of(truth[parents.dam], chromosome),
      seen,
    )
  } else {
    seen.size == 0
  }
}

fn sightings(
  records: [Record],
  chromosome: Chromosome,
  round: Round,
  parents: Parents,
) -> List<Sighting> {
  claim every truth: List<Genome> {
    if explains(truth, records) and allows_all(round, truth, chromosome) {
      are_of(result, truth, parents, chromosome)
    }
  }

  var found = List<Sighting>()
  for id, record in records {
    if record.parents != parents { continue }
    makeups = round.pages[id]

    // The chick's real makeup is one of these, and its real parents gave it that.
    prove every truth: List<Genome> {
      if explains(truth, records) and allows_all(round, truth, chromosome) {
        makeups.has(makeup_of(truth[id], chromosome))
          and can_raise(
            makeup_of(truth[parents.sire], chromosome),
            makeup_of(truth[parents.dam], chromosome),
            makeup_of(truth[id], chromosome),
          )
      }
    } by {
      chick_can_be_raised(truth[id], truth[parents.sire], truth[parents.dam], chromosome)
    }

    match found.find_where(sighting => sighting.makeups == makeups) {
      some(at) => found[at].chicks += 1
      none => found.push(Sighting { makeups, chicks: 1 })
    }
  }

  found
}
