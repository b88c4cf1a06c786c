import random
import ./genes { conceive, look }
import ./helpers/birds { chick, genome, stock }

fn copies(records: [Record], id: Id, gene: Gene) -> (Int, Int) {
  bounds = deduce(records, id, gene).copies
  (bounds.least, bounds.most)
}

test "a plain bird might hide a recessive gene, but no other kind" {
  expect copies([stock([])], 0, :crest) == (0, 1)
  expect copies([stock([])], 0, :lace) == (0, 0)
  expect copies([stock([])], 0, :muffs) == (0, 0)
}

test "a chick that shows a recessive gene gives both parents away, but not its nest mate" {
  records = [stock([]), stock([]), chick(0, 1, [:red]), chick(0, 1, [])]
  expect copies(records, 0, :red) == (1, 1) and copies(records, 1, :red) == (1, 1)
  expect copies(records, 3, :red) == (0, 1)
}

test "the studbook knows which parent a copy came from" {
  records = [stock([]), stock([:red]), chick(0, 1, [])]
  expect deduce(records, 2, :red)
    == Finding { copies: Bounds { least: 1, most: 1 }, from_sire: :cannot, from_dam: :must }
}

test "ordinary stock has each flaw just as often as its feather" {
  records = [stock([]), stock([:crest, :wry]), chick(0, 1, [:crest]), chick(0, 1, [])]
  expect copies(records, 0, :wry) == (1, 1)
  expect copies(records, 0, :webbed) == (0, 0) and copies(records, 3, :webbed) == (0, 0)
}

test "a flaw is traced through inbreeding to the bird that it must have passed through" {
  slippered = Record { ..stock([]), looks: genome([:muffs, :webbed], []).looks() }
  elders = [slippered, stock([]), chick(0, 1, []), chick(2, 1, []), chick(2, 1, [])]
  expect copies(elders, 2, :webbed) == (0, 1)

  // Bird 5 got the flaw from 3 or from 4. Nobody can say which, but either had it from 2.
  records = copy elders[..] + [chick(3, 4, []), chick(5, 0, [:webbed])]
  expect copies(records, 3, :webbed) == (0, 1) and copies(records, 4, :webbed) == (0, 1)
  expect copies(records, 2, :webbed) == (1, 1)
}

test "a feather without its flaw means a clean strand, and a feather with it doesn't" {
  records = [stock([]), stock([]), chick(0, 1, [:crest]), chick(0, 1, [:crest, :wry])]
  expect [0, 1, 2, 3].filter(id => must_have_clean_strand(records, id, :crest)) == [2]
  expect not must_have_clean_strand(records, 2, each(:wry, :red, :lace))
}

test "a strand is clean if the flaw is sure to be on the other one" {
  // Bird 4 has bird 3's lace, and a squint that can only have come from bird 2.
  (sire, dam) = each((3, 2), (2, 3))
  records = [
    stock([:lace, :squint]),
    stock([]),
    chick(0, 1, [:squint]),
    chick(0, 1, [:lace]),
    chick(sire, dam, [:lace, :squint]),
  ]
  expect must_have_clean_strand(records, 4, :lace)
}

test "a lab result tells on the bird's relatives" {
  var records = [stock([]), stock([]), chick(0, 1, [])]
  records[0].tests[Int(Gene.red)] = 0
  records[2].tests[Int(Gene.red)] = 1
  expect copies(records, 1, :red) == (1, 1) and deduce(records, 2, :red).from_dam == :must
}

// The model: try every way to give each bird its two copies of a gene and of the gene beside it.
data Guess { own: Genotype, beside: Genotype }

fn all_genotypes() -> List<Genotype> {
  [0, 1, 2, 3].map(n => Genotype { from_sire: n % 2, from_dam: n / 2 })
}

fn could_inherit(got: Genotype, sire: Genotype, dam: Genotype) -> Bool {
  (got.from_sire == sire.from_sire or got.from_sire == sire.from_dam)
    and (got.from_dam == dam.from_sire or got.from_dam == dam.from_dam)
}

fn fits(record: Record, gene: Gene, genotype: Genotype) -> Bool {
  record.looks.at(gene) == look(gene.dominance, genotype.copies())
    and (record.tested(gene) is none or record.tested(gene) == genotype.copies())
}

// Whether the guesses so far extend to every bird, with one of those `wanted` for bird `id`.
fn search(
  records: [Record],
  gene: Gene,
  id: Id,
  wanted: [Guess],
  edit guesses: List<Guess>,
) -> Bool {
  record = records.get(guesses.size) else return true
  other = neighbor(gene) else gene
  for own in all_genotypes() {
    if not fits(record, gene, own) { continue }
    for beside in all_genotypes() {
      if guesses.size == id and not wanted.has(Guess { own, beside }) { continue }
      is_possible = fits(record, other, beside) and match record.parents {
        some(parents) => could_inherit(own, guesses[parents.sire].own, guesses[parents.dam].own)
          and could_inherit(beside, guesses[parents.sire].beside, guesses[parents.dam].beside)
        none => own == beside
      }

      if not is_possible { continue }
      guesses.push(Guess { own, beside })
      if search(records, gene, id, wanted, edit guesses) { return true }
      _ = guesses.pop()
    }
  }

  false
}

// Whether the records allow the bird any guess that passes the test.
fn could_have(records: [Record], id: Id, gene: Gene, is_wanted: fn(Guess) -> Bool) -> Bool {
  all = all_genotypes().flat_map(own => all_genotypes().map(beside => Guess { own, beside }))
  var guesses = List<Guess>()
  search(records, gene, id, all.filter(is_wanted), edit guesses)
}

fn deserves_star(records: [Record], id: Id, gene: Gene) -> Bool {
  [Gene.lace, :muffs, :crest].has(gene)
    and not could_have(
      records,
      id,
      gene,
      guess => guess.own.from_sire <= guess.beside.from_sire
        and guess.own.from_dam <= guess.beside.from_dam,
    )
}

fn model(records: [Record], id: Id, gene: Gene) -> Finding {
  possible = all_genotypes().filter(own => could_have(records, id, gene, guess => guess.own == own))
  counts = possible.map(genotype => genotype.copies()).sorted()
  Finding {
    copies: Bounds { least: counts[0], most: counts[counts.size - 1] },
    from_sire: out_of(possible.count(genotype => genotype.from_sire == 1), possible.size),
    from_dam: out_of(possible.count(genotype => genotype.from_dam == 1), possible.size),
  }
}

fn out_of(count: Int, total: Int) -> Certainty {
  if count == 0 { :cannot } else if count == total { :must } else { :might }
}

// Picks each gene from either strand, which makes clean strands common.
fn unlinked_gamete(parent: Genome, edit rng: random.Rng) -> List<Gene> {
  Gene.all.filter(gene => {
    strand = if rng.below(2) == 0 { parent.from_sire } else { parent.from_dam }
    strand[Int(gene)] == 1
  })
}

// Seven birds, as inbred as chance makes them.
fn random_pedigree(seed: Int, is_linked: Bool) -> List<Record> {
  var rng = random.new(seed), genomes = List<Genome>(), records = List<Record>()
  blocks: List<List<Gene>> = [[:lace, :squint], [:red], [:muffs, :webbed], [:crest, :wry]]
  for id in 0..7 {
    if id < 2 or rng.below(5) == 0 {
      strands =
        [0, 1].map(_ => blocks.flat_map(block => if rng.below(3) == 0 { block } else { [] }))
      genomes.push(genome(strands[0], strands[1]))
      records.push(stock([]))
    } else {
      sire = rng.below(id)
      dam = (sire + 1 + rng.below(id - 1)) % id
      genomes.push(
        if is_linked {
          conceive(genomes[sire], genomes[dam], edit rng)
        } else {
          genome(unlinked_gamete(genomes[sire], edit rng), unlinked_gamete(genomes[dam], edit rng))
        }
      )
      records.push(chick(sire, dam, []))
    }

    records[id].looks = genomes[id].looks()
    for gene in Gene.all {
      if rng.below(5) == 0 { records[id].tests[Int(gene)] = genomes[id].at(gene).copies() }
    }
  }

  records
}

test "the studbook finds exactly what trying every possibility finds" (seed: u32) {
  records = random_pedigree(seed, is_linked: each(true, false))
  for gene in Gene.all {
    found = List.filled_by(records.size, id => model(records, id, gene))
    for id in 0..records.size { expect deduce(records, id, gene) == found[id] }
    expect deduce_all(records, gene) == found
  }
}

// The seeds are fixed, because few pedigrees have a star that rests on which parent gave what.
test "a bird has a star exactly when every possibility has a clean strand" {
  var by_parent = 0
  for seed in 0..1000 {
    records = random_pedigree(seed, is_linked: false)
    for id in 0..records.size {
      for gene in Gene.all {
        is_due = deserves_star(records, id, gene)
        expect must_have_clean_strand(records, id, gene) == is_due
        if is_due
            and neighbor(gene) is some(flaw)
            and copies(records, id, gene).0 <= copies(records, id, flaw).1 {
          by_parent += 1
        }
      }
    }
  }

  expect by_parent >= 20
}
