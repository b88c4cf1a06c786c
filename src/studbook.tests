import random
import ./genes { conceive, look }
import ./helpers { chick, genome, stock }

fn copies(records: [Record], id: Id, gene: Gene) -> (Int, Int) {
  bounds = deduce(records, id, gene).copies
  (bounds.least, bounds.most)
}

test "a plain bird might hide a recessive gene, but no other kind" {
  expect copies([stock([])], 0, :crest) == (0, 1)
  expect copies([stock([])], 0, :lace) == (0, 0)
  expect copies([stock([])], 0, :muffs) == (0, 0)
}

test "a chick that shows a recessive gene gives both parents away, but not its nest mate" {
  records = [stock([]), stock([]), chick(0, 1, [:red]), chick(0, 1, [])]
  expect copies(records, 0, :red) == (1, 1) and copies(records, 1, :red) == (1, 1)
  expect copies(records, 3, :red) == (0, 1)
}

test "the studbook knows which parent a copy came from" {
  records = [stock([]), stock([:red]), chick(0, 1, [])]
  expect deduce(records, 2, :red)
    == Finding { copies: Bounds { least: 1, most: 1 }, from_sire: :cannot, from_dam: :must }
}

test "ordinary stock has each flaw just as often as its feather" {
  records = [stock([]), stock([:crest, :wry]), chick(0, 1, [:crest]), chick(0, 1, [])]
  expect copies(records, 0, :wry) == (1, 1)
  expect copies(records, 0, :webbed) == (0, 0) and copies(records, 3, :webbed) == (0, 0)
}

test "a flaw is traced through inbreeding to the bird that it must have passed through" {
  slippered = Record { ..stock([]), looks: genome([:muffs, :webbed], []).looks() }
  elders = [slippered, stock([]), chick(0, 1, []), chick(2, 1, []), chick(2, 1, [])]
  expect copies(elders, 2, :webbed) == (0, 1)

  // Bird 5 got the flaw from 3 or from 4. Nobody can say which, but either had it from 2.
  records = copy elders[..] + [chick(3, 4, []), chick(5, 0, [:webbed])]
  expect copies(records, 3, :webbed) == (0, 1) and copies(records, 4, :webbed) == (0, 1)
  expect copies(records, 2, :webbed) == (1, 1)
}

test "a feather without its flaw means a clean strand, and a feather with it doesn't" {
  records = [stock([]), stock([]), chick(0, 1, [:crest]), chick(0, 1, [:crest, :wry])]
  expect [0, 1, 2, 3].filter(id => has_clean_strand(records, id, :crest)) == [2]
  expect not has_clean_strand(records, 2, each(:wry, :red, :lace))
}

test "a strand is clean if the flaw is sure to be on the other one" {
  // Bird 4 has bird 3's lace, and a squint that can only have come from bird 2.
  records = [
    stock([:lace, :squint]),
    stock([]),
    chick(0, 1, [:squint]),
    chick(0, 1, [:lace]),
    chick(3, 2, [:lace, :squint]),
  ]
  expect has_clean_strand(records, 4, :lace)
}

test "a lab result tells on the bird's relatives" {
  var records = [stock([]), stock([]), chick(0, 1, [])]
  records[0].tests[Int(Gene.red)] = 0
  records[2].tests[Int(Gene.red)] = 1
  expect copies(records, 1, :red) == (1, 1) and deduce(records, 2, :red).from_dam == :must
}

// The model: try every way to give each bird its two copies of a gene and of the gene beside it.
data Guess { own: Genotype, beside: Genotype }

fn all_genotypes() -> List<Genotype> {
  [0, 1, 2, 3].map(n => Genotype { from_sire: n % 2, from_dam: n / 2 })
}

fn could_inherit(got: Genotype, sire: Genotype, dam: Genotype) -> Bool {
  (got.from_sire == sire.from_sire or got.from_sire == sire.from_dam)
    and (got.from_dam == dam.from_sire or got.from_dam == dam.from_dam)
}

fn fits(record: Record, gene: Gene, genotype: Genotype) -> Bool {
  record.looks.at(gene) == look(gene.dominance, genotype.copies())
    and (record.tested(gene) is none or record.tested(gene) == genotype.copies())
}

// Whether the guesses so far extend to every bird, with `wanted` as the genotype of bird `id`.
fn search(
  records: [Record],
  gene: Gene,
  id: Id,
  wanted: Genotype,
  edit guesses: List<Guess>,
) -> Bool {
  record = records.get(guesses.size) else return true
  other = neighbor(gene) else gene
  for own in all_genotypes() {
    if not fits(record, gene, own) or (guesses.size == id and own != wanted) { continue }
    for beside in all_genotypes() {
      is_possible = fits(record, other, beside) and match record.parents {
        some(parents) => could_inherit(own, guesses[parents.sire].own, guesses[parents.dam].own)
          and could_inherit(beside, guesses[parents.sire].beside, guesses[parents.dam].beside)
        none => own == beside
      }

      if not is_possible { continue }
      guesses.push(Guess { own, beside })
      if search(records, gene, id, wanted, edit guesses) { return true }
      _ = guesses.pop()
    }
  }

  false
}

fn model(records: [Record], id: Id, gene: Gene) -> Finding {
  possible = all_genotypes().filter(wanted => {
    var guesses = List<Guess>()
    search(records, gene, id, wanted, edit guesses)
  })

  counts = possible.map(genotype => genotype.copies()).sorted()
  Finding {
    copies: Bounds { least: counts[0], most: counts[counts.size - 1] },
    from_sire: out_of(possible.count(genotype => genotype.from_sire == 1), possible.size),
    from_dam: out_of(possible.count(genotype => genotype.from_dam == 1), possible.size),
  }
}

fn out_of(count: Int, total: Int) -> Certainty {
  if count == 0 { :cannot } else if count == total { :must } else { :might }
}

// Seven birds, as inbred as chance makes them.
fn random_pedigree(seed: Int) -> List<Record> {
  var rng = random.new(seed), genomes = List<Genome>(), records = List<Record>()
  blocks: List<List<Gene>> = [[:lace, :squint], [:red], [:muffs, :webbed], [:crest, :wry]]
  for id in 0..7 {
    if id < 2 or rng.below(5) == 0 {
      strands =
        [0, 1].map(_ => blocks.flat_map(block => if rng.below(3) == 0 { block } else { [] }))
      genomes.push(genome(strands[0], strands[1]))
      records.push(stock([]))
    } else {
      sire = rng.below(id)
      dam = (sire + 1 + rng.below(id - 1)) % id
      genomes.push(conceive(genomes[sire], genomes[dam], edit rng))
      records.push(chick(sire, dam, []))
    }

    records[id].looks = genomes[id].looks()
    for gene in Gene.all {
      if rng.below(5) == 0 { records[id].tests[Int(gene)] = genomes[id].at(gene).copies() }
    }
  }

  records
}

test "the studbook finds exactly what trying every possibility finds" (seed: u32) {
  records = random_pedigree(seed)
  for id in 0..records.size {
    for gene in Gene.all { expect deduce(records, id, gene) == model(records, id, gene) }
  }
}
