// The four steps of the rule for the odds in NOTES.md, in order, for one bird and one chromosome.
// `rounds` takes every bird through them.
import big { Nat }
import ./broods { Sighting, can_raise_all }
import ./chance { has_weight, products, shortened, weighted_sum }
import ./genes { Gene, Genome, Genotype, inherits, is_ordinary }
import ./odds { Weights }
import ./records { Id, Parents, Record, explains }
import ./strands {
  Chromosome, Makeup, can_pass, can_raise, chick_can_be_raised, from_dam, from_sire, genotype,
  haplotype_count, in_stock, makeup_count, makeup_of, makeups_where, passed_on,
}
import ./studbook { Certainty, Finding, deduce_all, is_true_of }

// Step 1 weighs a bird of ordinary stock.
pub fn ordinary(chromosome: Chromosome) -> Weights {
  claim every genome: Genome {
    if is_ordinary(genome) { has_weight(result, makeup_of(genome, chromosome)) }
  }

  stock = List.filled_by(haplotype_count, strand => Nat.from_u64(in_stock(chromosome, strand)))
  joined(stock, stock)
}

// Step 2 weighs a bred bird, given the odds of its parents.
pub fn bred(chromosome: Chromosome, sire: [Nat], dam: [Nat]) -> Weights {
  claim every chick: Genome, cock: Genome, hen: Genome {
    if inherits(chick, cock, hen)
        and has_weight(sire, makeup_of(cock, chromosome))
        and has_weight(dam, makeup_of(hen, chromosome)) {
      has_weight(result, makeup_of(chick, chromosome))
    }
  } by {
    chick_can_be_raised(chick, cock, hen, chromosome)
  }

  joined(gametes(chromosome, sire), gametes(chromosome, dam))
}

// Weighs each strand that a parent might pass on.
fn gametes(chromosome: Chromosome, parent: [Nat]) -> List<Nat> {
  claim every strand in 0..haplotype_count, makeup: Makeup {
    if has_weight(parent, makeup) and can_pass(makeup, strand) { has_weight(result, strand) }
  }

  List.filled_by(haplotype_count, strand => {
    weighted_sum(
      parent,
      List.filled_by(makeup_count, makeup => passed_on(chromosome, makeup, strand)),
    )
  })
}

fn joined(sperm: [Nat], eggs: [Nat]) -> Weights {
  claim every makeup: Makeup {
    if has_weight(sperm, from_sire(makeup)) and has_weight(eggs, from_dam(makeup)) {
      has_weight(result, makeup)
    }
  }

  List.filled_by(makeup_count, makeup => sperm[from_sire(makeup)].mul(eggs[from_dam(makeup)]))
}

// Step 3 strikes out the makeups that the bird's studbook page doesn't leave open.
pub fn struck_out(take weights: Weights, open: [Makeup]) -> Weights {
  claim every makeup in open {
    if has_weight(old weights, makeup) { has_weight(result, makeup) }
  }

  for makeup in 0..makeup_count {
    if not open.has(makeup) { weights[makeup] = Nat.zero() }
  }

  weights
}

pub spec fn are_left_open(open: [List<Makeup>], truth: [Genome], chromosome: Chromosome) -> Bool {
  open.size == truth.size
    and every id in 0..truth.size { open[id].has(makeup_of(truth[id], chromosome)) }
}

// For each bird, the makeups that its studbook page leaves open.
pub fn open_makeups(records: [Record], chromosome: Chromosome) -> List<List<Makeup>> {
  claim result.size == records.size and every id in 0..records.size, truth: List<Genome> {
    if explains(truth, records) { result[id].has(makeup_of(truth[id], chromosome)) }
  }

  var open = List.filled(records.size, makeups_where(_ => true))
  for gene in Gene.all {
    if not chromosome.has(gene) { continue }
    for id, finding in deduce_all(records, gene) {
      open[id].retain(makeup => not rules_out(finding, genotype(makeup, gene)))
    }
  }

  open
}

fn rules_out(finding: Finding, supposed: Genotype) -> Bool {
  claim result == not is_true_of(finding, supposed)

  not finding.copies.least <= supposed.copies() <= finding.copies.most
    or contradicts(finding.from_sire, supposed.from_sire)
    or contradicts(finding.from_dam, supposed.from_dam)
}

table contradicts(certainty: Certainty, allele: Int) -> Bool {
  :must   | 0 => true
  :cannot | 1 => true
  _       | _ => false
}

// Step 4 counts the bird's test matings, each of which gives a clue.
pub fn with_clues(take weights: Weights, clues: [Clue]) -> Weights {
  claim every makeup: Makeup {
    if has_weight(old weights, makeup) and clues_allow(clues, makeup) { has_weight(result, makeup) }
  }

  for clue in clues { weights = shortened(products(weights, clue.chances)) }
  weights
}

// What one pair's chicks say of one of its birds: how likely they were, for each of its makeups.
pub data Clue { parents: Parents, chances: Weights }

pub spec fn clues_allow(clues: [Clue], makeup: Makeup) -> Bool {
  every clue in clues { has_weight(clue.chances, makeup) }
}

// The pairs in which the bird has raised chicks.
pub fn matings(records: [Record], id: Id) -> List<Parents> {
  claim every parents in result { parents.sire == id or parents.dam == id }

  var found = List<Parents>()
  for record in records {
    if record.parents is some(parents) and parents.has(id) { found.push_unique(parents) }
  }

  found
}

// Whether the pair, with its true genes, could have raised all the chicks that were seen.
pub spec fn could_be_chicks_of(
  seen: [Sighting],
  truth: [Genome],
  parents: Parents,
  chromosome: Chromosome,
) -> Bool {
  if parents.sire < truth.size and parents.dam < truth.size {
    spec sire = makeup_of(truth[parents.sire], chromosome)
    spec dam = makeup_of(truth[parents.dam], chromosome)
    can_raise_all(sire, dam, seen)
  } else {
    seen.size == 0
  }
}

// All of the pair's chicks, grouped by the makeups that are open to them.
pub fn sightings(records: [Record], open: [List<Makeup>], parents: Parents) -> List<Sighting> {
  claim every truth: List<Genome>, chromosome: Chromosome {
    if explains(truth, records) and are_left_open(open, truth, chromosome) {
      could_be_chicks_of(result, truth, parents, chromosome)
    }
  }

  var found = List<Sighting>()
  for id, record in records {
    if record.parents != parents { continue }
    makeups = open[id]

    // The chick's real makeup is one of these, and its real parents gave it that.
    prove every truth: List<Genome>, chromosome: Chromosome {
      if explains(truth, records) and are_left_open(open, truth, chromosome) {
        makeups.has(makeup_of(truth[id], chromosome))
          and can_raise(
            makeup_of(truth[parents.sire], chromosome),
            makeup_of(truth[parents.dam], chromosome),
            makeup_of(truth[id], chromosome),
          )
      }
    } by {
      chick_can_be_raised(truth[id], truth[parents.sire], truth[parents.dam], chromosome)
    }

    match found.find_where(sighting => sighting.makeups == makeups) {
      some(at) => found[at].chicks += 1
      none => found.push(Sighting { makeups, chicks: 1 })
    }
  }

  found
}
