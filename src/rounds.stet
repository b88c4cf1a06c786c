// Works out the odds, by the two rounds in NOTES.md. Like the studbook, it's given the records, and
// never a genome.
import big { Nat }
import ./broods { likelihoods }
import ./chance { has_weight, products, shortened }
import ./genes { Genome }
import ./odds { Odds, Weights, allow_for }
import ./records { Id, Parents, Record, explains }
import ./steps {
  Clue, are_left_open, bred, clues_allow, matings, open_makeups, ordinary, sightings, struck_out,
  with_clues,
}
import ./strands { Chromosome, Makeup, makeup_count, makeup_of }

// Returns each bird's odds. Asking for several at once saves weighing their relatives again.
pub fn estimate(records: [Record], birds: [Id]) -> List<Odds> uses nothing {
  // No hidden genes that fit the observations are ever weighed at nothing.
  claim result.size == birds.size and every at in 0..birds.size, truth: List<Genome> {
    if explains(truth, records) {
      birds[at] < truth.size and allow_for(result[at], truth[birds[at]])
    }
  }

  last_rounds = Chromosome.all.map(chromosome => run_both_rounds(records, chromosome))
  birds.map(id => Odds { by_chromosome: last_rounds.map(round => round.final_odds(records, id)) })
}

// What a round found on one chromosome, and what it went by. Each list has an item for each bird.
data Round {
  chromosome: Chromosome,
  open: List<List<Makeup>>,             // the makeups that its studbook page leaves open
  other_clues: List<List<OtherClues>>,  // from the round before, for each of its pairs
  pedigree_odds: List<Weights>,
}

// The product of a bird's clues from all of its pairs but one.
data OtherClues { left_out: Parents, chances: Weights }

spec fn others_allow(others: [OtherClues], makeup: Makeup) -> Bool {
  every other in others { has_weight(other.chances, makeup) }
}

// Whether what a round goes by leaves room for every bird's true makeup.
spec fn evidence_allows(
  open: [List<Makeup>],
  other_clues: [List<OtherClues>],
  truth: [Genome],
  chromosome: Chromosome,
) -> Bool {
  are_left_open(open, truth, chromosome)
    and other_clues.size == truth.size
    and every id in 0..truth.size {
      others_allow(other_clues[id], makeup_of(truth[id], chromosome))
    }
}

// Whether the round's pedigree odds do too.
spec fn allows_all(round: Round, truth: [Genome]) -> Bool {
  evidence_allows(round.open, round.other_clues, truth, round.chromosome)
    and round.pedigree_odds.size == truth.size
    and every id in 0..truth.size {
      has_weight(round.pedigree_odds[id], makeup_of(truth[id], round.chromosome))
    }
}

// Returns the second round, which goes by the clues of the first.
fn run_both_rounds(records: [Record], chromosome: Chromosome) -> Round {
  claim result.chromosome == chromosome
  claim every truth: List<Genome> {
    if explains(truth, records) { allows_all(result, truth) }
  }

  no_clues = List<List<OtherClues>>.filled(records.size, [])
  first = run_round(records, chromosome, open_makeups(records, chromosome), no_clues)
  other_clues = List.filled_by(records.size, id => all_but_each(first.clues_to(records, id)))
  run_round(records, chromosome, first.open, other_clues)
}

// Does steps 1 to 3 for every bird, oldest first. Step 4 waits until a bird is asked about.
fn run_round(
  records: [Record],
  chromosome: Chromosome,
  take open: List<List<Makeup>>,
  take other_clues: List<List<OtherClues>>,
) -> Round {
  claim result.chromosome == chromosome
  claim every truth: List<Genome> {
    if explains(truth, records) and evidence_allows(old open, old other_clues, truth, chromosome) {
      allows_all(result, truth)
    }
  }

  var pedigree_odds = List<Weights>()
  for id, record in records {
    invariant pedigree_odds.size == id and every older in 0..id, truth: List<Genome> {
      if explains(truth, records) and evidence_allows(open, other_clues, truth, chromosome) {
        has_weight(pedigree_odds[older], makeup_of(truth[older], chromosome))
      }
    }

    expected = match record.parents {
      some(parents) => bred(
        chromosome,
        as_parent(parents, pedigree_odds[parents.sire], other_clues[parents.sire]),
        as_parent(parents, pedigree_odds[parents.dam], other_clues[parents.dam]),
      )
      none => ordinary(chromosome)
    }

    pedigree_odds.push(shortened(struck_out(expected, open[id])))
  }

  Round { chromosome, open, other_clues, pedigree_odds }
}

// A bird's odds as one of these parents. They leave out that pair's own chicks, which would
// otherwise count twice.
fn as_parent(parents: Parents, pedigree_odds: [Nat], others: [OtherClues]) -> Weights {
  claim every makeup: Makeup {
    if has_weight(pedigree_odds, makeup) and others_allow(others, makeup) {
      has_weight(result, makeup)
    }
  }

  match others.first_where(other => other.left_out == parents) {
    some(other) => shortened(products(pedigree_odds, other.chances))
    none => pedigree_odds
  }
}

// Does step 4 for one bird.
fn Round.final_odds(self, records: [Record], id: Id) -> Weights {
  require id < records.size

  claim every truth: List<Genome> {
    if explains(truth, records) and allows_all(self, truth) {
      has_weight(result, makeup_of(truth[id], @chromosome))
    }
  }

  with_clues(@pedigree_odds[id], @clues_to(records, id))
}

fn Round.clues_to(self, records: [Record], id: Id) -> List<Clue> {
  require id < records.size

  claim every truth: List<Genome> {
    if explains(truth, records) and allows_all(self, truth) {
      clues_allow(result, makeup_of(truth[id], @chromosome))
    }
  }

  matings(records, id).map(parents => {
    mate = parents.mate_of(id)
    mate_odds = as_parent(parents, @pedigree_odds[mate], @other_clues[mate])
    seen = sightings(records, @open, parents)
    is_sire = parents.sire == id
    chances = likelihoods(@pedigree_odds[id], is_sire, mate_odds, @chromosome, seen)
    Clue { parents, chances: shortened(chances) }
  })
}

// Leaves out each of a bird's clues in turn. It multiplies the earlier ones by the later ones, so
// that the time doesn't grow with the square of a bird's mates.
fn all_but_each(clues: [Clue]) -> List<OtherClues> {
  claim every makeup: Makeup {
    if clues_allow(clues, makeup) { others_allow(result, makeup) }
  }

  even = List.filled(makeup_count, Nat.from_u64(1))
  var others = List<OtherClues>(), earlier = copy even, later = copy even
  for clue in clues {
    invariant every makeup: Makeup {
      if clues_allow(clues, makeup) { others_allow(others, makeup) and has_weight(earlier, makeup) }
    }

    others.push(OtherClues { left_out: clue.parents, chances: earlier })
    earlier = shortened(products(earlier, clue.chances))
  }

  for at, clue in reverse clues {
    invariant every makeup: Makeup {
      if clues_allow(clues, makeup) { others_allow(others, makeup) and has_weight(later, makeup) }
    }

    others[at].chances = shortened(products(others[at].chances, later))
    later = shortened(products(later, clue.chances))
  }

  others
}
