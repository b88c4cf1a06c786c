import random
import ./genes { look, neighbor }
import ./helpers/birds { genome }

fn red_cock() -> Newcomer { Newcomer { genome: genome([:red], [:red]), sex: :cock } }
fn plain_hen() -> Newcomer { Newcomer { genome: genome([], []), sex: :hen } }

fn loft_of(birds: Int) -> Loft {
  var loft = Loft.new()
  for id in 0..birds {
    _ = loft.admit(if id % 2 == 0 { red_cock() } else { plain_hen() }, 1)
  }

  loft
}

test "a pair's chicks take perches, and are recorded as theirs" {
  var loft = loft_of(4), rng = random.new(1)
  _ = loft.pair(1, 0, 3)
  _ = loft.pair(2, 3, 1)
  loft.hatch(2, edit rng)

  expect loft.perches == [0, 1, 2, 3, 4, 5, 6, 7] and loft.pairs.is_empty()
  for id in 4..8 {
    (sire, dam) = if id < 7 { (0, 1) } else { (2, 3) }
    expect loft.records[id].parents == Parents { sire, dam } and loft.records[id].year == 2
    expect loft.genomes[id] == genome([:red], [])
  }
}

test "chicks hatch only once enough birds are sold" {
  var loft = loft_of(12), rng = random.new(1)
  expect loft.admit(plain_hen(), 1) fails :no_room(1)
  _ = loft.pair(0, 1, 2)
  expect loft.hatch(1, edit rng) fails :no_room(2)
  loft.sell(5)
  expect loft.hatch(1, edit rng) fails :no_room(1)
  loft.sell(6)
  loft.hatch(1, edit rng)
  expect loft.perches == [0, 1, 2, 3, 4, 7, 8, 9, 10, 11, 12, 13]
}

test "a pair is one cock and one hen, both free and both in the loft" {
  var loft = loft_of(6)
  loft.sell(5)
  _ = loft.pair(0, 1, 2)

  expect loft.pair(2, 4, 2) fails :same_sex(:cock)
  expect loft.pair(3, 3, 2) fails :same_sex(:hen)
  expect loft.pair(2, 1, 2) fails :paired(1)
  expect loft.pair(2, 5, 2) fails :sold(5)
  expect loft.sell(0) fails :paired(0)
  expect loft.sell(5) fails :sold(5)
  expect loft.unpair(2) fails :not_paired(2)

  _ = loft.unpair(1)
  loft.sell(0)
}

test "pairs are refused if no selling could make room for their chicks" {
  var loft = loft_of(4)
  _ = loft.pair(0, 1, 6)
  expect loft.pair(2, 3, 3) fails :overbooked
  _ = loft.pair(2, 3, 2)
}

test "sold parents stay in the records" {
  var loft = loft_of(2), rng = random.new(1)
  _ = loft.pair(0, 1, 1)
  loft.hatch(1, edit rng)
  before = loft.records
  loft.sell(0)
  loft.sell(1)
  expect loft.perches == [2] and loft.records == before
}

test "the records give away no hidden gene until the lab tests for it" {
  carrier = Newcomer { genome: genome([:crest, :wry, :red], [:pearl]), sex: :hen }
  var one = Loft.new(), other = Loft.new()
  _ = one.admit(carrier, 1)
  _ = other.admit(plain_hen(), 1)
  expect one.records == other.records

  expect one.lab_test(0, :red) == 1 and other.lab_test(0, :red) == 0
  expect Gene.all.filter(gene => one.records[0].tested(gene) is not none) == [:red]
}

test "a bird keeps all of its lab results, even once it's sold, and its chicks get none" {
  var loft = loft_of(2), rng = random.new(1)
  _ = loft.lab_test(0, :red)
  _ = loft.lab_test(0, :wry)
  _ = loft.pair(0, 1, 1)
  loft.hatch(each(1, 4, 1000), edit rng)
  loft.sell(0)

  expect loft.records[0].tests == [none, none, 2, none, none, none, none, 0]
  expect loft.records[each(1, 2)].tests.all(copies => copies is none)
}

test "three pairs each raise their own number of chicks, though a fourth was parted" {
  var loft = loft_of(8), rng = random.new(1)
  _ = loft.pair(0, 1, 1)
  _ = loft.pair(6, 7, 1)
  _ = loft.pair(3, 2, 2)
  _ = loft.unpair(7)
  _ = loft.pair(4, 5, 3)
  loft.sell(6)
  loft.sell(7)
  loft.hatch(1, edit rng)

  expect loft.records[8..].filter_map(chick => chick.parents?.sire) == [0, 2, 2, 4, 4, 4]
  expect loft.records[8..].filter_map(chick => chick.parents?.dam) == [1, 3, 3, 5, 5, 5]
}

// Changes hidden genes at random, but only to others that fit the records, and not in kept birds.
pub fn with_other_genes(loft: Loft, kept: [Id], edit rng: Rng) -> Loft {
  var genomes = copy loft.genomes
  for id in reverse 0..genomes.size {
    if kept.has(id) { continue }
    for gene in Gene.all {
      was = genomes[id]
      (from_sire, from_dam) = (rng.below(2), rng.below(2))
      beside = if loft.records[id].parents is none { neighbor(gene) else gene } else { gene }
      for at in [Int(gene), Int(beside)] {
        genomes[id].from_sire[at] = from_sire
        genomes[id].from_dam[at] = from_dam
      }

      if not (fits(genomes, loft.records, id, gene) and fits(genomes, loft.records, id, beside)) {
        genomes[id] = was
      }
    }
  }

  Loft { ..loft, genomes }
}

// Whether a bird's copies of the gene agree with its record, its parents and its chicks.
fn fits(genomes: [Genome], records: [Record], id: Id, gene: Gene) -> Bool {
  copies = genomes[id].at(gene).copies()
  if records[id].looks.at(gene) != look(gene.dominance, copies) { return false }
  if (records[id].tested(gene) else copies) != copies { return false }
  for chick in id..records.size {
    parents = records[chick].parents else continue
    if chick != id and parents.sire != id and parents.dam != id { continue }
    (got, sire, dam) =
      (genomes[chick].at(gene), genomes[parents.sire].at(gene), genomes[parents.dam].at(gene))
    if not [sire.from_sire, sire.from_dam].has(got.from_sire) { return false }
    if not [dam.from_sire, dam.from_dam].has(got.from_dam) { return false }
  }

  true
}

pub fn true_genome(loft: Loft, id: Id) -> Genome { loft.genomes[id] }

// Two sold parents and their chicks: one with everything but a straight tail, and then two
// champions, which hide that flaw.
pub fn loft_with_champions() -> Loft {
  feathers: List<Gene> = [:lace, :muffs, :crest]
  fancy = feathers + [:red, :pearl, :wry]
  (parent, champion) = (genome(Gene.all, []), genome(feathers, feathers + [:wry]))
  genomes: List<Genome> = [parent, parent, genome(fancy, fancy), champion, champion]
  records = List.filled_by(5, id => Record {
    sex: if id == 0 { :cock } else { :hen },
    year: 1,
    parents: if id < 2 { none } else { Parents { sire: 0, dam: 1 } },
    looks: genomes[id].looks(),
  })

  Loft { genomes, records, perches: [2, 3, 4] }
}

test "in the loft, chicks get crossovers from sire and from dam, at the rates on the map" {
  year = each(1, 50)

  // The sire has every fancy gene on one strand, and the dam has them on the other.
  var paired = Loft.new(), rng = random.new(1)
  _ = paired.admit(Newcomer { genome: genome(Gene.all, []), sex: :cock }, year)
  _ = paired.admit(Newcomer { genome: genome([], Gene.all), sex: :hen }, year)
  _ = paired.pair(0, 1, 5)
  var chicks = List<Genome>(), hens = 0
  for _ in 0..4000 {
    var loft = copy paired
    loft.hatch(year, edit rng)
    chicks.extend(loft.genomes[2..])
    hens += loft.records[2..].count(chick => chick.sex == :hen)
  }

  for at, gap in [8, 30, 50, 10, 25, 50, 12] {
    expect is_about(gap, chicks.count(chick => chick.from_sire[at] != chick.from_sire[at + 1]))
    expect is_about(gap, chicks.count(chick => chick.from_dam[at] != chick.from_dam[at + 1]))
    expect is_about(50, chicks.count(chick => chick.from_sire[at] == chick.from_dam[at]))
  }

  expect is_about(50, hens)

  // Nest mates each have their own luck, so few nests are all alike.
  expect chicks.chunks(5).filter(nest => nest.all(chick => chick == nest[0])).size < 10
}

// Whether a count out of 20,000 is within one point of the percentage.
fn is_about(percent: Int, count: Int) -> Bool { (count - 200 * percent).abs() <= 200 }

pub fn true_copies(bird: Newcomer, gene: Gene) -> Int { bird.genome.at(gene).copies() }
