import ./helpers/birds { genome }

expect Gene.all.size == gene_count

test "each feather lies right beside its flaw" {
  for at, gene in Gene.all {
    expect (gene.gap is none) == (at == 0 or Gene.all[at - 1].chromosome != gene.chromosome)
    if gene.kind is :feather {
      flaw = Gene.all[at + 1]
      expect flaw.kind == :flaw and flaw.chromosome == gene.chromosome
      expect neighbor(gene) == flaw and neighbor(flaw) == gene
    }
  }
}

// Out of 20,000 gametes of a bird with one all-fancy strand, the percentage that pass the test.
fn percent_of_gametes(holds: fn(Strand) -> Bool) -> Int {
  parent = genome(Gene.all, [])
  var rng = random.new(1), count = 0
  for _ in 0..20_000 {
    if holds(gamete(parent, edit rng)) { count += 1 }
  }

  (count + 100) / 200
}

fn percent_parted(a: Gene, b: Gene) -> Int {
  percent_of_gametes(strand => strand[Int(a)] != strand[Int(b)])
}

test "either copy of a gene is as likely to be passed on" {
  gene = each(Gene.all)
  expect (percent_of_gametes(strand => strand[Int(gene)] == 1) - 50).abs() <= 1
}

test "neighbors usually travel together, and chromosomes travel separately" {
  (a, b, expected) = each(
    (Gene.lace, Gene.squint, 8),
    (Gene.squint, Gene.red, 30),
    (Gene.muffs, Gene.webbed, 10),
    (Gene.webbed, Gene.pearl, 25),
    (Gene.crest, Gene.wry, 12),
    (Gene.lace, Gene.muffs, 50),
    (Gene.pearl, Gene.crest, 50),
  )
  expect (percent_parted(a, b) - expected).abs() <= 1
}

test "a bird with both forms of every gene can pass on any strand at all" {
  parent = genome([:lace, :squint, :pearl, :crest, :wry], [:red, :muffs, :webbed])
  var rng = random.new(1), seen = Set<Strand>()
  for _ in 0..500_000 {
    seen.add(gamete(parent, edit rng))
    if seen.size == 256 { break }
  }

  expect seen.size == 256
}

test "a chick of two pure birds has one strand of each" (seed: u32) {
  var rng = random.new(seed)
  chick = conceive(genome([:crest], [:crest]), genome([:red], [:red]), edit rng)
  expect chick == genome([:crest], [:red])
}

test "one copy shows only if the gene is dominant or partial" {
  one = genome(Gene.all, []).looks()
  expect one.by_gene == [:full, :full, :plain, :half, :plain, :plain, :plain, :plain]
  expect genome(Gene.all, Gene.all).looks().by_gene.all(seen => seen == :full)
  expect genome([], []).looks().by_gene.all(seen => seen == :plain)
}

test "six ordinary birds have four copies of every fancy gene between them" (seed: u32) {
  var rng = random.new(seed)
  birds = deal_ordinary(6, edit rng)
  for gene in Gene.all { expect birds.sum(bird => bird.at(gene).copies()) == 4 }
}
