// Works out the odds, by the two rounds in NOTES.md. Like the studbook, it's given the records, and
// never a genome.
import big { Nat }
import ./broods { likelihoods }
import ./chance { has_weight, products, shortened }
import ./genes { Genome }
import ./odds { Odds, Weights, allow_for }
import ./records { Id, Parents, Record, explains }
import ./steps {
  Clue, bred, clues_allow, matings, open_makeups, ordinary, sightings, struck_out, with_clues,
}
import ./strands { Chromosome, Makeup, makeup_count, makeup_of }

// Returns each bird's odds. Asking for several at once saves weighing their relatives again.
pub fn estimate(records: [Record], birds: [Id]) -> List<Odds> uses nothing {
  // No hidden genes that fit the observations are ever weighed at nothing.
  claim result.size == birds.size and every at in 0..birds.size, truth: List<Genome> {
    if explains(truth, records) {
      birds[at] < truth.size and allow_for(result[at], truth[birds[at]])
    }
  }

  rounds = Chromosome.all.map(chromosome => second_round(records, chromosome))
  birds.map(id => Odds {
    by_chromosome: Chromosome.all.map(
      chromosome => final_odds(records, chromosome, rounds[Int(chromosome)], id)
    ),
  })
}

// What one round knows of each bird, on one chromosome.
data Round {
  open: List<List<Makeup>>,     // the makeups that its studbook page leaves open
  elsewhere: List<List<Clue>>,  // for each of its pairs, what the others said in the round before
  pedigree: List<Weights> = [],
}

spec fn allows_all(round: Round, truth: [Genome], chromosome: Chromosome) -> Bool {
  round.open.size == truth.size
    and round.elsewhere.size == truth.size
    and round.pedigree.size <= truth.size
    and every id in 0..truth.size {
      spec real = makeup_of(truth[id], chromosome)
      round.open[id].has(real)
        and clues_allow(round.elsewhere[id], real)
        and if id < round.pedigree.size { has_weight(round.pedigree[id], real) }
    }
}

fn second_round(records: [Record], chromosome: Chromosome) -> Round {
  claim every truth: List<Genome> {
    if explains(truth, records) { allows_all(result, truth, chromosome) }
  }

  open = open_makeups(records, chromosome)
  nothing = List<List<Clue>>.filled(records.size, [])
  first = weigh_pedigree(records, chromosome, Round { open, elsewhere: nothing })
  elsewhere =
    List.filled_by(records.size, id => all_but_each(clues_to(records, chromosome, first, id)))
  weigh_pedigree(records, chromosome, Round { open, elsewhere })
}

// Puts the product of all the other clues in place of each. It multiplies the earlier ones by the
// later ones, so that the time doesn't grow with the square of a bird's mates.
fn all_but_each(clues: [Clue]) -> List<Clue> {
  claim every makeup: Makeup {
    if clues_allow(clues, makeup) { clues_allow(result, makeup) }
  }

  even = List.filled(makeup_count, Nat.from_u64(1))
  var others = List<Clue>(), earlier = copy even, later = copy even
  for clue in clues {
    invariant every makeup: Makeup {
      if clues_allow(clues, makeup) { clues_allow(others, makeup) and has_weight(earlier, makeup) }
    }

    others.push(Clue { parents: clue.parents, chances: earlier })
    earlier = shortened(products(earlier, clue.chances))
  }

  for at, clue in reverse clues {
    invariant every makeup: Makeup {
      if clues_allow(clues, makeup) { clues_allow(others, makeup) and has_weight(later, makeup) }
    }

    others[at].chances = shortened(products(others[at].chances, later))
    later = shortened(products(later, clue.chances))
  }

  others
}

// The odds that stand for one bird of a pair. They leave out that pair's own chicks, which would
// otherwise count twice.
fn Round.apart_from(self, parents: Parents, id: Id) -> Weights {
  claim every truth: List<Genome>, chromosome: Chromosome {
    if allows_all(self, truth, chromosome) { has_weight(result, makeup_of(truth[id], chromosome)) }
  }

  match @elsewhere[id].first_where(clue => clue.parents == parents) {
    some(clue) => shortened(products(@pedigree[id], clue.chances))
    none => @pedigree[id]
  }
}

// Steps 1 to 3, for every bird.
fn weigh_pedigree(records: [Record], chromosome: Chromosome, take round: Round) -> Round {
  require round.pedigree.is_empty()

  claim every truth: List<Genome> {
    if explains(truth, records) and allows_all(old round, truth, chromosome) {
      allows_all(result, truth, chromosome)
    }
  }

  for id, record in records {
    expected = match record.parents {
      some(parents) => bred(
        chromosome,
        round.apart_from(parents, parents.sire),
        round.apart_from(parents, parents.dam),
      )
      none => ordinary(chromosome)
    }

    round.pedigree.push(shortened(struck_out(expected, round.open[id])))
  }

  round
}

fn final_odds(records: [Record], chromosome: Chromosome, round: Round, id: Id) -> Weights {
  require id < records.size

  claim every truth: List<Genome> {
    if explains(truth, records) and allows_all(round, truth, chromosome) {
      has_weight(result, makeup_of(truth[id], chromosome))
    }
  }

  with_clues(round.pedigree[id], clues_to(records, chromosome, round, id))
}

fn clues_to(records: [Record], chromosome: Chromosome, round: Round, id: Id) -> List<Clue> {
  require id < records.size

  claim every truth: List<Genome> {
    if explains(truth, records) and allows_all(round, truth, chromosome) {
      clues_allow(result, makeup_of(truth[id], chromosome))
    }
  }

  matings(records, id).map(parents => {
    is_sire = parents.sire == id
    mate = round.apart_from(parents, parents.mate_of(id))
    seen = sightings(records, round.open, parents)
    chances = likelihoods(round.pedigree[id], is_sire, mate, chromosome, seen)
    Clue { parents, chances: shortened(chances) }
  })
}
