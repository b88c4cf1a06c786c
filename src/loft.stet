// The birds themselves: their perches, their pairs and their chicks. Their genomes are private to
// this module, so the rest of the game has only the records to go on.
import random { Rng }
import ./chance { admits }
import ./forecast { Outcome, at_least_one, each_chick, has_outcome }
import ./genes { Copies, Gene, Genome, Looks, conceive, deal_ordinary, inherits, is_ordinary }
import ./records {
  Id, Parents, Record, Sex, explains, keeps_ancestry, keeps_results, only_adds_birds,
  only_adds_result,
}
import ./rounds { estimate }
import ./strands { Chromosome }
import ./studbook

pub const perch_count = 12
pub const max_brood = 6

pub type Brood = Int where 1 <= it <= max_brood
pub data Pair { parents: Parents, chicks: Brood }

pub type Refusal =
  | sold(Id)
  | same_sex(Sex)
  | paired(Id)
  | not_paired(Id)
  | overbooked  // The pairs and their chicks wouldn't fit, even with every other bird sold.
  | no_room(missing: Int)

// A bird of ordinary stock that isn't in the loft yet.
pub type Newcomer { genome: Genome, pub readonly sex: Sex }
  claim is_ordinary(@genome)

pub fn Newcomer.looks(self) -> Looks { @genome.looks() }

// Cocks and hens come in turn.
pub fn newcomers(count: Size, edit rng: Rng) -> List<Newcomer> {
  genomes = deal_ordinary(count, edit rng)
  List.filled_by(count, at => Newcomer {
    genome: genomes[at],
    sex: if at % 2 == 0 { :cock } else { :hen },
  })
}

pub type Loft {
  genomes: List<Genome> = [],
  pub readonly records: List<Record> = [],
  pub readonly perches: List<Id> = [],
  pub readonly pairs: List<Pair> = [],
}
  // The records are true, and each chick has one copy of each gene from each recorded parent.
  claim explains(@genomes, @records)
  claim every record in @records {
    if record.parents is some(parents) { is_cock_and_hen(@records, parents) }
  }
  // A bird's genes never change, not even to others that would fit the records.
  claim every method { (old @genomes).is_prefix_of(@genomes) }
  // This is the owner's number and not `perch_count`, so that a slip in the constant is caught.
  claim @perches.size <= 12
  claim every id in @perches { id < @records.size }
  // The birds perch in the order that they came, so none has two perches.
  claim every i in 0..@perches.size, j in 0..i { @perches[j] < @perches[i] }
  claim every pair in @pairs {
    @perches.has(pair.parents.sire) and @perches.has(pair.parents.dam)
  }
  claim every pair in @pairs { is_cock_and_hen(@records, pair.parents) }
  // A bird has one mate at a time.
  claim every i in 0..@pairs.size, j in 0..i {
    @pairs[i].parents.sire != @pairs[j].parents.sire
      and @pairs[i].parents.dam != @pairs[j].parents.dam
  }
  claim every method except [pair, unpair, hatch] { @pairs == old @pairs }
  claim every method { keeps_ancestry(old @records, @records) }
  claim every method { keeps_results(old @records, @records) }
  // Only the lab writes a hidden gene into the records.
  claim every method except [lab_test] { only_adds_birds(old @records, @records) }
  claim every method except [sell] {
    every id in old @perches { @perches.has(id) }
  }

spec fn is_cock_and_hen(records: [Record], parents: Parents) -> Bool {
  parents.sire < records.size
    and records[parents.sire].sex == :cock
    and parents.dam < records.size
    and records[parents.dam].sex == :hen
}

// Whether the pair is of these two birds, in either order, for this many chicks.
pub spec fn is_pair_of(pair: Pair, one: Id, other: Id, chicks: Int) -> Bool {
  pair.chicks == chicks
    and ((pair.parents.sire == one and pair.parents.dam == other)
      or (pair.parents.sire == other and pair.parents.dam == one))
}

pub spec fn pairs_without(pairs: [Pair], id: Id) -> List<Pair> {
  pairs.filter(pair => pair.parents.sire != id and pair.parents.dam != id)
}

// Whether each pair has just its own number of these chicks, and every chick is some pair's.
pub spec fn are_broods_of(chicks: [Record], pairs: [Pair]) -> Bool {
  (every pair in pairs {
    chicks.count(chick => chick.parents == pair.parents) == pair.chicks
  })
    and every chick in chicks {
      any pair in pairs { chick.parents == pair.parents }
    }
}

// Whatever the studbook says of a bird, perched or sold, is true of its hidden genes.
pub proof fn studbook_is_true(loft: Loft, id: Id, gene: Gene) {
  require id < loft.records.size

  claim if studbook.deduce(loft.records, id, gene) returns finding {
    studbook.is_true_of(finding, loft.genomes[id].at(gene))
  }
}

// Whatever the odds call certain or impossible is so of the bird's hidden genes.
pub proof fn odds_are_true(loft: Loft, id: Id, gene: Gene, copies: Copies, chromosome: Chromosome) {
  require id < loft.records.size

  spec real = loft.genomes[id]
  claim if estimate(loft.records, [id]) returns found {
    (if found[0].of_copies(gene, copies) returns said {
      admits(said, real.at(gene).copies() == copies)
    })
      and if found[0].of_clean_strand(chromosome) returns said {
        admits(said, studbook.is_clean(real, chromosome.feather))
      }
  }
}

// The same goes for a forecast, and any chick that two of the birds could raise.
pub proof fn forecasts_are_true(
  loft: Loft,
  birds: [Id],
  sire: Size,
  dam: Size,
  chick: Genome,
  outcome: Outcome,
  chicks: Brood,
) {
  require sire < birds.size, dam < birds.size, every id in birds { id < loft.records.size }
  require inherits(chick, loft.genomes[birds[sire]], loft.genomes[birds[dam]])

  spec fact = has_outcome(chick, outcome)
  claim if estimate(loft.records, birds) returns found {
    (if each_chick(found[sire], found[dam], outcome) returns said { admits(said, fact) })
      and if at_least_one(found[sire], found[dam], outcome, chicks) returns said {
        admits(said, fact)
      }
  }
}

// Whether the two lofts are the same in all but their hidden genes.
pub spec fn look_alike(one: Loft, other: Loft) -> Bool {
  one.records == other.records and one.perches == other.perches and one.pairs == other.pairs
}

pub fn Loft.new() -> Loft { Loft {} }

pub fn Loft.expected_chicks(self) -> Int { @pairs.sum(pair => pair.chicks) }

// How many birds have to be sold before the chicks can hatch.
pub fn Loft.missing_perches(self) -> Int {
  max(@perches.size + @expected_chicks() - perch_count, 0)
}

pub fn Loft.is_paired(self, id: Id) -> Bool { @pairs.any(pair => pair.parents.has(id)) }

pub fn Loft.admit(edit self, bird: Newcomer, year: Int) -> Id {
  claim fails == (old @perches.size == perch_count)
  claim if fails { self == old self }

  if @perches.size == perch_count { fail Refusal.no_room(1) }
  id = @records.size
  @genomes.push(bird.genome)
  @records.push(Record { sex: bird.sex, year, parents: none, looks: bird.looks() })
  @perches.push(id)
  id
}

// The two birds may be given in either order.
pub fn Loft.pair(edit self, one: Id, other: Id, chicks: Brood) -> Pair {
  claim if fails { self == old self }
  claim if succeeds {
    is_pair_of(result, one, other, chicks) and @pairs == old @pairs + [result]
  }

  claim if succeeds {
    @records[result.parents.sire].sex == :cock and @records[result.parents.dam].sex == :hen
  }

  @check_free(one)
  @check_free(other)
  parents = @as_parents(one, other)
  if 2 * (@pairs.size + 1) + @expected_chicks() + chicks > perch_count { fail Refusal.overbooked }

  pair = Pair { parents, chicks }
  @pairs.push(pair)
  pair
}

// Fails unless the two are a perched cock and hen, in either order.
pub fn Loft.as_parents(self, one: Id, other: Id) -> Parents {
  @check_perched(one)
  @check_perched(other)
  sex = @records[one].sex
  if @records[other].sex == sex { fail Refusal.same_sex(sex) }
  (sire, dam) = if sex is :cock { (one, other) } else { (other, one) }
  Parents { sire, dam }
}

// Returns the perched birds of the other sex, paired or not.
pub fn Loft.possible_mates(self, id: Id) -> List<Id> {
  @check_perched(id)
  @perches.filter(other => @records[other].sex != @records[id].sex)
}

pub fn Loft.unpair(edit self, id: Id) -> Pair {
  claim @pairs == pairs_without(old @pairs, id)
  claim if fails { self == old self }

  at = @pairs.find_where(pair => pair.parents.has(id)) else fail Refusal.not_paired(id)
  @pairs.remove(at)
}

// A sold bird gives up its perch, and nothing else.
pub fn Loft.sell(edit self, id: Id) {
  claim @records == old @records
  claim succeeds == (old @perches.has(id) and not old @is_paired(id))
  claim if succeeds { @perches == (old @perches).filter(perched => perched != id) }
  claim if fails { self == old self }

  @check_free(id)
  @perches.retain(perched => perched != id)
}

// Counts a bird's copies of one gene. Apart from its looks, this is the only way to observe a gene.
pub fn Loft.lab_test(edit self, id: Id, gene: Gene) -> Copies {
  claim if succeeds { @records[id].tested(gene) == result }
  claim if succeeds { only_adds_result(old @records, @records, id, gene) }
  claim if fails { self == old self }

  @check_perched(id)
  copies = @genomes[id].at(gene).copies()
  @records[id].tests[Int(gene)] = copies
  copies
}

// Hatches every pair's chicks, and then parts the pairs. The chicks' records come last.
pub fn Loft.hatch(edit self, year: Int, edit rng: Rng) {
  claim fails == (old @perches.size + old @expected_chicks() > perch_count)
  claim if succeeds { @perches.size == old @perches.size + old @expected_chicks() }
  claim if succeeds {
    are_broods_of(@records[old @records.size..], old @pairs) and @pairs.is_empty()
  }

  claim if fails { self == old self }

  missing = @missing_perches()
  if missing > 0 { fail Refusal.no_room(missing) }

  spec first = @records.size
  pairs = replace(edit @pairs, [])
  for at, pair in pairs {
    // The pairs so far have all of their chicks, and the rest have none yet.
    invariant first <= @records.size and every i in 0..pairs.size {
      @records[first..].count(chick => chick.parents == pairs[i].parents)
        == if i < at { pairs[i].chicks } else { 0 }
    }

    for hatched in 0..pair.chicks {
      // The same, partway through a pair's brood.
      invariant first <= @records.size and every i in 0..pairs.size {
        @records[first..].count(chick => chick.parents == pairs[i].parents)
          == if i < at { pairs[i].chicks } else if i == at { hatched } else { 0 }
      }

      @hatch_chick(pair.parents, year, edit rng)
    }
  }
}

fn Loft.hatch_chick(edit self, parents: Parents, year: Int, edit rng: Rng) {
  proved require @perches.size < perch_count
  proved require is_cock_and_hen(@records, parents)

  genome = conceive(@genomes[parents.sire], @genomes[parents.dam], edit rng)
  sex: Sex = if rng.below(2) == 0 { :cock } else { :hen }
  @perches.push(@records.size)
  @genomes.push(genome)
  @records.push(Record { sex, year, parents, looks: genome.looks() })
}

pub fn Loft.check_perched(self, id: Id) {
  if not @perches.has(id) { fail Refusal.sold(id) }
}

fn Loft.check_free(self, id: Id) {
  @check_perched(id)
  if @is_paired(id) { fail Refusal.paired(id) }
}
